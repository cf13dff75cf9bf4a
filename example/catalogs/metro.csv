code,kind,purpose,level,width,min_width,handles,sides,price,description
M-B300,unit,cupboard,base,300,,1,,72.00,White base unit
M-B400,unit,cupboard,base,400,,1,,81.00,White base unit
M-B600,unit,cupboard,base,600,,1,,99.00,White base unit
M-D450,unit,drawers,base,450,,4,,149.00,White drawers
M-D600,unit,drawers,base,600,,4,,169.00,White drawers
M-S800,sink,sink,base,800,,2,,129.00,White sink base
M-O600,fixed,oven housing,tall,600,,2,,219.00,White oven housing
M-L400,unit,larder,tall,400,,2,,229.00,White larder
M-L600,unit,larder,tall,600,,2,,279.00,White larder
M-U400,unit,cupboard,upper,400,,1,,64.00,White wall unit
M-U600,unit,cupboard,upper,600,,1,,79.00,White wall unit
M-FB,filler,,base,120,20,,,14.00,White base filler
M-FU,filler,,upper,120,20,,,14.00,White wall filler
M-FT,filler,,tall,120,20,,,29.00,White tall filler
M-BAR,handle,bar,,,,,,3.90,Steel bar handle
M-KNOB,handle,knob,,,,,,2.40,Steel knob
M-PB,panel,,base,,,,,32.00,White base end panel
M-PU,panel,,upper,,,,,24.00,White wall end panel
M-PT,panel,,tall,,,,,75.00,White tall end panel
