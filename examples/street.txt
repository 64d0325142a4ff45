# Ada reaches Di through Bo or through Cy. Ed's radio is off.
home Ada battery
home Bo  battery
home Cy  backup
home Di  battery
home Ed  off
link Ada Bo Cy
link Di  Bo Cy Ed

at 1m send Ada Water at the school
