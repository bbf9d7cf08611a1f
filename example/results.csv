city,month,revenue,refunds,profit
Ciudad de México,2026-10,46210400.00,912300.00,6931560.00
Ciudad de México,2026-11,48377150.50,887420.25,7256570.00
Guadalajara,2026-10,18950000.00,401200.00,2084500.00
Guadalajara,2026-11,20415300.75,415980.00,2347760.00
Monterrey,2026-10,20630900.00,398750.00,2475700.00
Monterrey,2026-11,20118420.10,887420.25,1408290.00
Mérida,2026-10,0,0,-180000.00
Mérida,2026-11,1284600.00,20310.00,-321150.00
