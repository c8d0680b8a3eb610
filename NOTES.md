# Notes

## Open questions
- **What does a first model have to beat?** The spec only compares a new model with an old one.
  Here the first one is adopted whenever the history is enough to fit and score it. Its error goes
  out with every start time, so the gateway can judge it.
- **What does the heater do before the start time?** Here it's taken to be off, and at full power
  afterward. A thermostat that holds a night minimum will therefore be warm a little early.
- **Should the sun and the people in a house be modeled?** The spec names heat loss, heater strength
  and lag, so only those are fitted. Other warmth shows up in the held-back error.

## Rules that must always hold
1. I'm never told to start in the past, or partway through a minute.
2. If I start when I'm told to, the model expects my home to be warm on time, and I don't heat for a
   minute longer than that takes.
3. If my home can't be warm on time, I'm told so, and by how much it will fall short.
4. My home's model is only replaced by one that predicts the held-back days better, and no model is
   fitted on the days that judge it.
5. Airing a room doesn't teach the server that my home is drafty.
6. A question about when to start never waits for a fit.
7. Readings and models that the server has confirmed survive a crash.
