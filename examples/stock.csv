material,model,thickness_mm,price,flow_resistivity,hole_mm,open_percent
air,air,10,0.80,,,
air,air,19,1.10,,,
air,air,25,1.30,,,
air,air,38,1.90,,,
air,air,50,2.40,,,
glass,allard_champoux,25,3.20,9000,,
glass,allard_champoux,50,5.60,9000,,
glass,allard_champoux,100,11.90,9000,,
rock,allard_champoux,25,5.40,32000,,
rock,allard_champoux,40,7.90,32000,,
rock,allard_champoux,75,13.50,32000,,
foam,miki,20,9.00,12000,,
foam,miki,50,19.50,12000,,
pegboard,perforated,3,7.50,,5,3
pegboard,perforated,6,11.00,,5,3
plywood,perforated,6,16.00,,4,0.5
plywood,perforated,12,22.00,,4,0.5
microperf,perforated,1,34.00,,0.5,0.8
