Title,Hours,Services,Year,Views,Link
Is your street in the flood zone?,6,Map tile server; Geocoding API,2017,310,https://example.com/flood-zones
Where rents rose fastest,3,Map tile server,2018,140,https://example.com/rents
Every pothole reported last winter,2.5,Map tile server,2015,22,https://example.com/potholes
How your precinct voted in 2016,5,Map tile server; Elections database,2016,480,https://example.com/precincts-2016
Election night 2012,4,Elections database,2012,35,https://example.com/election-2012
The mayor's race ward by ward,2,Elections database,2019,90,https://example.com/mayor
The river that moved,18,Video streaming; Panorama hosting,2014,1900,https://example.com/river
Last shift at the mill,12,Video streaming,2016,260,https://example.com/mill
Voices from the night bus,8,Video streaming,2019,75,https://example.com/night-bus
Look up your school,9,Search cluster; Legacy app server,2015,14200,https://example.com/schools
Police misconduct records,16,Search cluster; Legacy app server,2020,8700,https://example.com/misconduct
City salaries 2014,3,Search cluster,2014,55,https://example.com/salaries
Balance the city budget,5,Legacy app server; Quiz backend,2013,18,https://example.com/budget
How well do you know the harbor?,1,Quiz backend,2016,12,https://example.com/harbor-quiz
Draw the unemployment line,1.5,Quiz backend,2017,40,https://example.com/draw-it
Who represents you?,2,Geocoding API,2014,64,https://example.com/representatives
Marathon tracker 2018,1,Live scores feed,2018,6,https://example.com/marathon
Every shot of the title run,1.5,Live scores feed,2019,120,https://example.com/title-run
Inside the old opera house,2,Panorama hosting,2015,30,https://example.com/opera
Restaurant inspections,7,Legacy app server,2013,410,https://example.com/inspections
