date,skill,light,weather,outcome
2025-08-04,cockpit drill,daylight,dry,alone
2025-08-04,parking,daylight,dry,alone
2025-10-20,parking,daylight,dry,failed
2025-10-27,parking,daylight,rain,alone
2025-10-27,merging,daylight,rain,alone
2025-11-10,merging,dark,dry,prompted
2025-11-17,parking,dark,dry,alone
2025-11-24,merging,dark,dry,alone
2025-11-24,merging,dark,dry,alone
