# Mira can die at the cliff, and the chapel forgets to ask whether she did.
run-1 @start @cliff @let_go +mira_dead @inn @chapel !dead_guest @feast +haunted
run-2 @start @cliff @hold_on @inn @chapel @feast
run-3 @start @cliff @let_go +mira_dead @inn @harbor
run-4 @start @forest @inn @chapel @feast
run-5 @start @cliff @let_go +mira_dead @chapel !dead_guest +haunted
run-6 @start @forest @wolves +mira_dead @inn @chapel !dead_guest @feast +haunted
run-7 @start @forest @wolves +mira_dead @harbor
run-8 @start @forest @inn @harbor
