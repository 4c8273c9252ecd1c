date,client,stylist,branch,service,requested
2025-09-12,Dora,Ana,Harbor,cut,
2025-11-20,Dora,Ana,Harbor,cut,Ana
2026-01-08,Eli,Ana,Harbor,cut,
2026-01-10,Jon,Ben,Harbor,cut,
2026-01-15,Fay,Ana,Harbor,cut,
2026-01-17,Kim,Ben,Harbor,cut,
2026-01-22,Dora,Ana,Harbor,cut,Ana
2026-01-24,Lou,Ben,Harbor,cut,
2026-02-03,Gus,Ana,Harbor,color,
2026-02-06,Mia,Cleo,Market,cut,
2026-02-10,Hal,Ana,Harbor,cut,
2026-02-12,Eli,Ana,Harbor,cut,
2026-02-13,Ned,Cleo,Market,cut,
2026-02-14,Jon,Ben,Harbor,cut,
2026-02-20,Oda,Cleo,Market,cut,
2026-02-21,Kim,Ana,Harbor,cut,Ana
2026-03-20,Hal,Ben,Harbor,cut,
2026-03-27,Mia,Ana,Market,cut,
2026-04-02,Eli,Ana,Market,cut,Ana
2026-04-10,Ned,Ana,Market,cut,Cleo
2026-04-21,Gus,Ana,Market,color,Ana
2026-05-08,Oda,Cleo,Market,cut,Cleo
2026-06-18,Ivy,Ana,Market,cut,
