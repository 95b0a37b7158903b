# Two batches share one pipe on their way from the kettle to the fermenter.
# The ale is already in the fermenter, and needs the same pipe to reach the kegs.
place pipe = 1
place fermenter          # It holds a token while it's free.
place stout_in_kettle = 1
place stout_holds_pipe
place ale_in_fermenter = 1
place stout_in_fermenter
place kegged

step connect_stout: stout_in_kettle, pipe -> stout_holds_pipe
step pump_stout: stout_holds_pipe, fermenter -> stout_in_fermenter, pipe
step keg_stout: stout_in_fermenter, pipe -> kegged, fermenter, pipe
step keg_ale: ale_in_fermenter, pipe -> kegged, fermenter, pipe

finish kegged = 2
