code,kind,purpose,level,width,min_width,handles,sides,price,description
H-B300,unit,cupboard,base,300,,1,,165.00,Oak base unit
H-B500,unit,cupboard,base,500,,1,,210.00,Oak base unit
H-B600,unit,cupboard,base,600,,1,,235.00,Oak base unit
H-B1000,unit,cupboard,base,1000,,2,,360.00,Oak double base unit
H-D500,unit,drawers,base,500,,3,,340.00,Oak drawers
H-D600,unit,drawers,base,600,,3,,375.00,Oak drawers
H-R150,unit,wine rack,base,150,,0,,120.00,Oak wine rack
H-S800,sink,sink,base,800,,2,,310.00,Oak sink base
H-S1000,sink,sink,base,1000,,2,,355.00,Oak sink base
H-O600,fixed,oven housing,tall,600,,2,,520.00,Oak oven housing
H-L500,unit,larder,tall,500,,2,,610.00,Oak larder
H-U500,unit,cupboard,upper,500,,1,finished,175.00,Oak wall unit
H-U1000,unit,cupboard,upper,1000,,2,finished,290.00,Oak double wall unit
H-FB,filler,,base,150,10,,,38.00,Oak base filler
H-FU,filler,,upper,150,10,,,38.00,Oak wall filler
H-FT,filler,,tall,150,10,,,72.00,Oak tall filler
H-CUP,handle,cup,,,,,,11.50,Pewter cup handle
H-KNOB,handle,knob,,,,,,8.50,Pewter knob
H-PB,panel,,base,,,,,85.00,Oak base end panel
H-PT,panel,,tall,,,,,190.00,Oak tall end panel
