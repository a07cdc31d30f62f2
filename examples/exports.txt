table "Exports"
row "Product": "Fish" "Wine" "Ore" "Silk"
column "Partner": "A" "B" "C"
note "New code."
  on "Product"="Wine"
note "By sea."
  on "Product"="Fish" "Partner"="A"
  on "Product"="Fish" "Partner"="C"
dense
12 0 7.5p
0 .. -0.00e
0 0 -0.001
+000 0p 0.001
end
