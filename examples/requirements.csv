skill,light,weather,times,within_days
parking,any,any,2,60
merging,any,rain,1,90
merging,dark,any,2,60
cockpit drill,,,0,
