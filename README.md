# skiwind

Shows how a forecast wind flows over a ski mountain. SPEC.md describes it.
