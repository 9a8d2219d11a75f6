day 1 08:00  to all  Ann plays Blizzard.
day 1 08:00  to all  Bob has until day 1 14:30.
day 1 14:30  to all  Bob passes.
day 1 14:30  to all  Cy has until day 1 23:30.
day 1 14:30  to Cy   Will you respond to Blizzard?
day 1 23:10  to all  Cy responds with Forecast.
day 1 23:10  to all  Ann has until day 2 07:30.
day 1 23:10  to Ann  Will you respond to Forecast?
day 2 07:30  to all  Ann passes.
day 2 07:30  to all  Bob has until day 2 14:30.
day 2 14:10  to all  Bob has until day 2 16:20.
day 2 16:20  to all  Bob passes.
day 2 16:20  to all  Cy has until day 2 23:30.
day 2 16:20  to Cy   Will you respond to Forecast?
day 2 23:30  to all  Cy passes.
day 2 23:30  to all  Forecast resolves.
day 2 23:30  to all  Blizzard is canceled.
