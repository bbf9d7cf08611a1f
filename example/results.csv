city,month,revenue,refunds
Ciudad de México,2026-10,46210400.00,912300.00
Ciudad de México,2026-11,48377150.50,887420.25
Guadalajara,2026-10,18950000.00,401200.00
Guadalajara,2026-11,20415300.75,415980.00
Monterrey,2026-10,20630900.00,398750.00
Monterrey,2026-11,20118420.10,887420.25
Mérida,2026-10,0,0
Mérida,2026-11,1284600.00,20310.00
