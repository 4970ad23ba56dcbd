stack,tier,container,destination,weight_kg,limit_kg,pinned,stack_result
01-01,02,BOX101,NLRTM,24000,96000,,kept
01-01,04,BOX102,AEJEA,18000,96000,,kept
01-01,06,BOX103,SGSIN,9000,96000,,kept
01-02,06,BOX201,SGSIN,21000,96000,,improved
01-02,04,BOX202,AEJEA,17000,96000,yes,improved
01-02,02,BOX203,NLRTM,12000,96000,,improved
01-03,06,BOX301,SGSIN,28000,96000,,improved
01-03,02,BOX302,AEJEA,26000,96000,,improved
01-03,04,BOX303,NLRTM,4000,30000,,improved
01-04,04,BOX401,NLRTM,3000,10000,,repaired
01-04,02,BOX402,AEJEA,22000,96000,,repaired
01-05,02,BOX501,NLRTM,5000,20000,yes,flagged
01-05,04,BOX502,SGSIN,27000,96000,,flagged
