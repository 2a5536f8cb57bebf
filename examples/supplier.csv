material,model,thickness_mm,price,flow_resistivity,hole_mm,open_percent
air,air,10,0.88,,,
air,air,12,1.09,,,
air,air,15,1.18,,,
air,air,19,1.22,,,
air,air,22,1.37,,,
air,air,25,1.46,,,
air,air,30,1.68,,,
air,air,38,1.99,,,
air,air,45,2.09,,,
air,air,50,2.26,,,
air,air,63,2.87,,,
air,air,75,3.21,,,
wool0,allard_champoux,10,1.74,5000,,
wool0,allard_champoux,15,2.01,5000,,
wool0,allard_champoux,25,2.90,5000,,
wool0,allard_champoux,30,3.22,5000,,
wool0,allard_champoux,40,4.07,5000,,
wool0,allard_champoux,50,4.72,5000,,
wool0,allard_champoux,60,5.34,5000,,
wool1,allard_champoux,20,3.33,6700,,
wool1,allard_champoux,25,3.71,6700,,
wool1,allard_champoux,40,5.65,6700,,
wool1,allard_champoux,60,7.98,6700,,
wool1,allard_champoux,80,9.29,6700,,
wool2,allard_champoux,15,2.53,9000,,
wool2,allard_champoux,30,4.11,9000,,
wool2,allard_champoux,40,5.55,9000,,
wool2,allard_champoux,50,6.34,9000,,
wool2,allard_champoux,75,9.50,9000,,
wool2,allard_champoux,80,9.41,9000,,
wool3,allard_champoux,10,1.98,12100,,
wool3,allard_champoux,20,2.97,12100,,
wool3,allard_champoux,25,3.71,12100,,
wool3,allard_champoux,30,4.05,12100,,
wool3,allard_champoux,40,5.27,12100,,
wool3,allard_champoux,50,6.15,12100,,
wool3,allard_champoux,75,8.55,12100,,
wool4,allard_champoux,10,2.24,16200,,
wool4,allard_champoux,15,2.78,16200,,
wool4,allard_champoux,20,3.32,16200,,
wool4,allard_champoux,25,3.87,16200,,
wool4,allard_champoux,30,4.70,16200,,
wool4,allard_champoux,80,10.21,16200,,
wool4,allard_champoux,100,13.43,16200,,
wool5,allard_champoux,20,3.55,21700,,
wool5,allard_champoux,25,4.02,21700,,
wool5,allard_champoux,50,7.77,21700,,
wool5,allard_champoux,75,10.75,21700,,
foam6,miki,10,6.39,29000,,
foam6,miki,30,16.19,29000,,
foam6,miki,40,22.03,29000,,
foam6,miki,50,28.03,29000,,
foam6,miki,75,40.62,29000,,
foam6,miki,80,42.77,29000,,
foam6,miki,100,50.53,29000,,
foam7,miki,10,7.25,38900,,
foam7,miki,15,9.78,38900,,
foam7,miki,25,15.61,38900,,
foam7,miki,60,38.74,38900,,
foam7,miki,80,47.17,38900,,
foam7,miki,100,59.61,38900,,
foam8,miki,30,19.25,52200,,
foam8,miki,40,25.86,52200,,
foam8,miki,60,35.93,52200,,
foam8,miki,80,50.11,52200,,
foam8,miki,100,62.69,52200,,
foam9,miki,10,7.86,70000,,
foam9,miki,25,17.27,70000,,
foam9,miki,50,38.03,70000,,
foam9,miki,75,52.79,70000,,
foam9,miki,80,56.72,70000,,
sheet0,perforated,3,11.02,,3,20
sheet0,perforated,4,13.21,,3,20
sheet0,perforated,12,25.92,,3,20
sheet1,perforated,3,9.92,,8,3
sheet1,perforated,4,13.43,,8,3
sheet2,perforated,3,9.03,,4,1
sheet2,perforated,6,17.27,,4,1
sheet2,perforated,12,18.45,,4,1
sheet3,perforated,3,10.13,,6,12
sheet3,perforated,12,22.16,,6,12
sheet4,perforated,1,26.50,,1,0.8
sheet4,perforated,2,27.03,,1,0.8
sheet4,perforated,3,29.84,,1,0.8
sheet5,perforated,4,13.24,,4,0.3
sheet5,perforated,6,15.38,,4,0.3
sheet6,perforated,1,26.93,,1,0.8
sheet6,perforated,2,27.69,,1,0.8
sheet6,perforated,3,30.65,,1,0.8
sheet7,perforated,3,9.25,,5,20
sheet7,perforated,12,20.04,,5,20
sheet8,perforated,4,11.36,,3,3
sheet8,perforated,6,12.68,,3,3
sheet8,perforated,12,20.82,,3,3
sheet9,perforated,3,9.96,,8,12
sheet9,perforated,12,22.88,,8,12
