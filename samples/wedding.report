8 playthroughs, 3 broken, 1 bug

dead_guest: 3 failing, 5 passing

  1. set mira_dead and visited chapel
     score 1.0000: 3 failing, 0 passing (100% fail, against 0% of the rest)
     shortest example: run-5 (line 6, 4 passages)
       @start @cliff @let_go [+mira_dead] [@chapel] !dead_guest (and 1 later event)

  2. visited let_go and visited chapel
     score 0.8164: 2 failing, 0 passing (100% fail, against 16.7% of the rest)
     shortest example: run-5 (line 6, 4 passages)
       @start @cliff [@let_go] +mira_dead [@chapel] !dead_guest (and 1 later event)

  3. set mira_dead
     score 0.7745: 3 failing, 2 passing (60.0% fail, against 0% of the rest)
     shortest example: run-5 (line 6, 4 passages)
       @start @cliff @let_go [+mira_dead] @chapel !dead_guest (and 1 later event)
