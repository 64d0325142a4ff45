# Bo and Cy are the two ways across the river, and neither battery will last the night.
home Ada backup
home Bo  battery
home Cy  battery
home Di  backup
link Ada Bo Cy
link Di  Bo Cy

charge Bo 1h20m
charge Cy 2h

at 1m    send Ada The power is out on this side. Is it out on yours?
at 30m   send Di  Yes, but the school has hot water.
at 1h25m send Ada Has anyone heard from Bo?
at 1h30m charge Cy 8h
at 2h    send Di  Cy has a new battery, and is going round to look.
