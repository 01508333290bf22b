level,percent,clean_run
full,100,0
reduced,25,2
light,10,5
