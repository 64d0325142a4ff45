# Two streets, with a clinic and a school between them, and a farm up the hill.
home Ada    battery
home Bo     battery
home Cy     battery
home Dee    battery
home Clinic backup
home School backup
home Eve    battery
home Finn   battery
home Gus    battery
home Hana   battery
home Ivo    unwilling
home Farm   battery

# Maple Street
link Ada Bo Cy Dee
link Bo  Cy Dee
link Cy  Dee

# Mill Lane
link Finn Gus Hana Ivo
link Gus  Hana Ivo
link Hana Ivo

# Eve's is the one house that hears both streets.
link Clinic Ada Bo Cy Dee Eve School Finn Gus
link School Cy Dee Eve Finn Gus Hana Ivo
link Eve    Ada Bo Finn
link Farm   Hana

at 1m  send Ada    The power is out on Maple Street. Is it out on Mill Lane too?
at 2m  send Ivo    Yes, all of it. A tree is down across the line by the bridge.
at 4m  send School We have hot water and charging in the gym until ten tonight.

# The clinic's generator stops, and it takes the radios a few greetings to notice.
at 5m  set Clinic off
at 6m  send Ada    Does anybody know whether the clinic is still open tonight?
at 35m send Ada    Asking again: does anybody know whether the clinic is open?
at 36m send Finn   It's open, but its generator has stopped. Knock at the side door.

# The farm's antenna blows down. It still hears Hana, but she can't hear it.
at 37m oneway Hana Farm
at 1h  send School The line crew is here, and expects the power back by midnight.
