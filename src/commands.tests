// Shared by the tests that run the real main on a simulated machine.
import server/scenarios
import ./main

pub fn with_tool(scene: fn()) { scenarios.run(main.main, autostart: false, scene) }
