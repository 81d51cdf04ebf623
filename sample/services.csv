Name,Cost,Purpose
Map tile server,1450,Serves the base maps for every slippy map before 2021
Elections database,980,Postgres with precinct results back to 2008
Video streaming,2200,Adaptive video for the long-form projects
Search cluster,640,Full-text search for the lookup tools
Geocoding API,325,Turns a reader's address into a point
Quiz backend,189,Stores answers to show how readers compare
Legacy app server,760,Runs the old Rails and Django news apps
Live scores feed,540,Sports data licence
Panorama hosting,129.99,Tiles for 360-degree photographs
Reader polls,95,Left over from the old comments system
