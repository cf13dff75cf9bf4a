range Heritage
wall 2600 Window wall
unit H-D500 500 Oak drawers 340.00
sink H-S1000 1000 Oak sink base 355.00
holds 620 1380 Steel sink
unit H-B500 500 Oak base unit 210.00
appliance DW-60 600 Dishwasher 449.00
handles H-KNOB 6 Pewter knob 51.00
total 1405.00
