# Notes

## Open questions
- The brief names WAV for sound, but describes no sound. The rivers are silent.
- A waiting loop makes a new lake each time round, and still has to end as it began. So the last
  lake soaks into the ground while the next bend deepens. Should lakes pile up instead?

## Rules that must always hold
1. The same name and seed always give the same river, whoever else is in the queue.
2. The pattern always flows downstream, and follows every bend.
3. A river is one unbroken ribbon, apart from its lakes.
4. A waiting loop never jumps, even where it starts again.
5. Sea tiles join without a seam, both across and down.
6. Nobody who has gone in is missing from the sea.
