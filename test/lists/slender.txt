chamber  closed      season  volume (ml)
      1  2020-03-01  rich          0.007
      2  2020-05-09  rich          0.002
      3  2020-07-18  rich          0.003
      4  2020-09-26  rich          0.004
      5  2020-11-21  lean          0.003
      6  2021-04-10  rich          0.007
      7  2021-06-19  rich          0.009
      8  2021-08-28  rich          0.013
      9  2021-11-06  lean          0.016
     10  2022-04-02  rich          0.024
     11  2022-06-11  rich          0.031
     12  2022-08-20  rich          0.041
     13  2022-10-29  rich          0.055
     14  2023-04-01  rich          0.081
     15  2023-06-10  rich          0.102
     16  2023-08-19  rich          0.137
     17  2023-10-28  rich          0.184
     18  2024-03-30  rich          0.269
     19  2024-06-08  rich          0.340
     20  2024-08-17  rich          0.457
     21  2024-10-26  rich          0.615
     22  2025-03-29  rich          0.896
     23  2025-06-07  rich          1.134
     24  2025-08-16  rich          1.524
     25  2025-10-25  rich          2.048
     26  2026-02-28  lean          1.570
     27  2026-05-09  rich          3.292
     28  2026-07-18  rich          4.425
     29  2026-09-26  rich          5.947
     30  2026-11-21  lean          4.517
     31  2027-04-10  rich         10.340
     32  2027-06-19  rich         13.101
     33  2027-08-28  rich         17.607
     34  2027-11-06  lean         21.867
     35  2028-04-01  rich         32.581
     36  2028-06-10  rich         42.388
     37  2028-08-19  rich         56.966
     38  2028-10-28  rich         76.558
