# Notes

## Open questions
- **Is "the wind nowhere reaches the drifting threshold" about the slope or the whole mountain?** It's
  read as the slope, which meets both readings. But a calm slope just behind a windy crest does collect
  snow. Such a slope keeps the label `unchanged`, and the report warns about it by name.

## Rules that must always hold
1. Air never passes through a face marked as ground.
2. No air is created or lost: what enters a cell of air leaves it.
3. The wind is the smallest change to the forecast that keeps rules 1 and 2.
4. Each slope gets exactly one label: scoured, loading, mixed or unchanged.
5. A slope is unchanged when the wind nowhere on it reaches the drifting threshold.
6. No point of a lift has a stronger crosswind than the one that's reported.
7. A grid with a missing height is refused.
