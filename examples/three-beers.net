# Three beers of 5 orders each share the brewery. Batches are counted, and not named.
place mash_tuns = 2
place kettles = 2
place fermenters = 8
place bright_tanks = 3
place pipes = 2

place ale.orders = 5
place ale.mashing room 2
place ale.to_kettle room 2
place ale.boiling room 2
place ale.to_fermenter room 2
place ale.fermenting room 5
place ale.to_bright_tank room 2
place ale.conditioning room 3
place ale.kegs room 100
step ale.mash: ale.orders, mash_tuns -> ale.mashing
step ale.connect_kettle: ale.mashing, pipes, kettles -> ale.to_kettle
step ale.pump_to_kettle: ale.to_kettle -> ale.boiling, mash_tuns, pipes
step ale.connect_fermenter: ale.boiling, pipes, fermenters -> ale.to_fermenter
step ale.pump_to_fermenter: ale.to_fermenter -> ale.fermenting, kettles, pipes
step ale.connect_bright_tank: ale.fermenting, pipes, bright_tanks -> ale.to_bright_tank
step ale.pump_to_bright_tank: ale.to_bright_tank -> ale.conditioning, fermenters, pipes
step ale.keg: ale.conditioning -> 20 ale.kegs, bright_tanks

place stout.orders = 5
place stout.mashing room 2
place stout.to_kettle room 2
place stout.boiling room 2
place stout.to_fermenter room 2
place stout.fermenting room 5
place stout.to_bright_tank room 2
place stout.conditioning room 3
place stout.kegs room 100
step stout.mash: stout.orders, mash_tuns -> stout.mashing
step stout.connect_kettle: stout.mashing, pipes, kettles -> stout.to_kettle
step stout.pump_to_kettle: stout.to_kettle -> stout.boiling, mash_tuns, pipes
step stout.connect_fermenter: stout.boiling, pipes, fermenters -> stout.to_fermenter
step stout.pump_to_fermenter: stout.to_fermenter -> stout.fermenting, kettles, pipes
step stout.connect_bright_tank: stout.fermenting, pipes, bright_tanks -> stout.to_bright_tank
step stout.pump_to_bright_tank: stout.to_bright_tank -> stout.conditioning, fermenters, pipes
step stout.keg: stout.conditioning -> 20 stout.kegs, bright_tanks

place lager.orders = 5
place lager.mashing room 2
place lager.to_kettle room 2
place lager.boiling room 2
place lager.to_fermenter room 2
place lager.fermenting room 5
place lager.to_bright_tank room 2
place lager.conditioning room 3
place lager.kegs room 100
step lager.mash: lager.orders, mash_tuns -> lager.mashing
step lager.connect_kettle: lager.mashing, pipes, kettles -> lager.to_kettle
step lager.pump_to_kettle: lager.to_kettle -> lager.boiling, mash_tuns, pipes
step lager.connect_fermenter: lager.boiling, pipes, fermenters -> lager.to_fermenter
step lager.pump_to_fermenter: lager.to_fermenter -> lager.fermenting, kettles, pipes
step lager.connect_bright_tank: lager.fermenting, pipes, bright_tanks -> lager.to_bright_tank
step lager.pump_to_bright_tank: lager.to_bright_tank -> lager.conditioning, fermenters, pipes
step lager.keg: lager.conditioning -> 20 lager.kegs, bright_tanks

finish ale.kegs = 100, stout.kegs = 100, lager.kegs = 100
