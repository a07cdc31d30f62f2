table "Population by region, age and year, in thousands"
row "Region": "North" "South"
row "Age": "0-64" "65+"
column "Year": "2020" "2021" "2022"
note "Boundary changed."
  on "Region"="North" "Year"="2022"
note "Census count."
  on "Year"="2020"
dense
101.0 102.50 103p
0 .. 47.11c
201 202 203p
211 212 213p
end
