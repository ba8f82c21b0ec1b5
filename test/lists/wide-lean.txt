chamber  closed      season  volume (ml)
      1  2020-03-01  lean          0.007
      2  2020-07-11  lean          0.001
      3  2020-11-21  lean          0.002
      4  2021-04-03  lean          0.002
      5  2021-08-14  lean          0.002
      6  2021-12-25  lean          0.003
      7  2022-05-07  lean          0.004
      8  2022-09-17  lean          0.004
      9  2023-01-28  lean          0.005
     10  2023-06-10  lean          0.006
     11  2023-10-21  lean          0.008
     12  2024-03-02  lean          0.009
     13  2024-07-13  lean          0.011
     14  2024-11-23  lean          0.013
     15  2025-04-05  lean          0.016
     16  2025-08-16  lean          0.019
     17  2025-12-27  lean          0.023
     18  2026-05-09  lean          0.028
     19  2026-09-19  lean          0.034
     20  2027-01-30  lean          0.041
     21  2027-06-12  lean          0.050
     22  2027-10-23  lean          0.060
     23  2028-03-04  lean          0.073
     24  2028-07-15  lean          0.088
     25  2028-11-25  lean          0.107
     26  2029-04-07  lean          0.129
     27  2029-08-18  lean          0.156
     28  2029-12-29  lean          0.188
     29  2030-05-11  lean          0.227
     30  2030-09-21  lean          0.274
     31  2031-02-01  lean          0.332
     32  2031-06-14  lean          0.401
     33  2031-10-25  lean          0.484
     34  2032-03-06  lean          0.585
     35  2032-07-17  lean          0.706
     36  2032-11-27  lean          0.853
     37  2033-04-09  lean          1.031
     38  2033-08-20  lean          1.245
     39  2033-12-31  lean          1.505
     40  2034-05-13  lean          1.818
     41  2034-09-23  lean          2.196
     42  2035-02-03  lean          2.653
     43  2035-06-16  lean          3.205
     44  2035-10-27  lean          3.872
     45  2036-03-08  lean          4.678
     46  2036-07-19  lean          5.652
     47  2036-11-29  lean          6.828
     48  2037-04-11  lean          8.249
     49  2037-08-22  lean          9.965
     50  2038-01-02  lean         12.039
     51  2038-05-15  lean         14.545
     52  2038-09-25  lean         17.572
     53  2039-02-05  lean         21.228
     54  2039-06-18  lean         25.646
     55  2039-10-29  lean         30.983
     56  2040-03-10  lean         37.431
     57  2040-07-21  lean         45.221
     58  2040-12-01  lean         54.632
