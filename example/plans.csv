plan,level,percent,clean_run,seed
jan,full,100,0,
jan,light,10,2,
feb,full,100,0,mactan
feb,light,20,4,
