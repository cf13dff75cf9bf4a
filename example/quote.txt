# Quote 1042 for Mrs Okafor, 12 Mill Lane
range Heritage

wall 3650 Window wall
  filler     H-FB       50  Oak base filler            38.00  # scribe to the wall
  unit       H-D500    500  Oak drawers               340.00  # cutlery tray
  unit       H-B500    500  Oak base unit             210.00
  # The stopcock is behind the sink.
  sink       H-S800    800  Oak sink base             310.00
  appliance  DW-60     600  Dishwasher                449.00
  unit       H-B600    600  Oak base unit             235.00
  unit       H-B600    600  Oak base unit             235.00
  open

wall 3650 Above the window wall
  filler     H-FU       50  Oak wall filler            38.00
  unit       H-U1000  1000  Oak double wall unit      290.00
  gap 1600 Window
  unit       H-U1000  1000  Oak double wall unit      290.00
  open

wall 2780 Oven wall
  filler     H-FT       80  Oak tall filler            72.00
  unit       H-L500    500  Oak larder                610.00
  fixed      H-O600    600  Oak oven housing          520.00
  fixed      H-D600    600  Oak drawers               375.00  # the hob goes here
  unit       H-B1000  1000  Oak double base unit      360.00

handles      H-KNOB     21  Pewter knob               178.50
panels       H-PB        1  Oak base end panel         85.00
panels       H-PT        1  Oak tall end panel        190.00
subtotal     Furniture and appliances                4825.50

charge       Delivery                                  60.00  # not before 9:00
charge       Remove the old kitchen                   250.00
percent      20% VAT                                 1027.10
total                                                6162.60
