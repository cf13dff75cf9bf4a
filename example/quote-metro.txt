# Quote 1042 for Mrs Okafor, 12 Mill Lane
range Metro

wall 3650 Window wall
  filler     M-FB       50  White base filler          14.00  # scribe to the wall
  unit       M-D600    600  White drawers             169.00  # cutlery tray
  unit       M-B400    400  White base unit            81.00
  # The stopcock is behind the sink.
  sink       M-S800    800  White sink base           129.00
  appliance  DW-60     600  Dishwasher                449.00
  unit       M-B600    600  White base unit            99.00
  unit       M-B600    600  White base unit            99.00
  open

wall 3650 Above the window wall
  filler     M-FU       50  White wall filler          14.00
  unit       M-U400    400  White wall unit            64.00
  unit       M-U600    600  White wall unit            79.00
  gap 1600 Window
  unit       M-U400    400  White wall unit            64.00
  unit       M-U600    600  White wall unit            79.00
  open

wall 2780 Oven wall
  filler     M-FT       80  White tall filler          29.00
  unit       M-L400    400  White larder              229.00
  filler     M-FT      100  White tall filler          29.00
  fixed      M-O600    600  White oven housing        219.00
  fixed      M-D600    600  White drawers             169.00  # the hob goes here
  unit       M-B400    400  White base unit            81.00
  unit       M-B600    600  White base unit            99.00

handles      M-KNOB     23  Steel knob                 55.20
panels       M-PB        1  White base end panel       32.00
panels       M-PT        1  White tall end panel       75.00
panels       M-PU        3  White wall end panel       72.00
subtotal     Furniture and appliances                2429.20

charge       Delivery                                  60.00  # not before 9:00
charge       Remove the old kitchen                   250.00
percent      20% VAT                                  547.84
total                                                3287.04
