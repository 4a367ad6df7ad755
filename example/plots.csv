date,plot,nests
2023-11-27,P1,32
2023-11-27,P2,29
2023-11-27,P3,39
2023-11-28,P1,35
2023-11-28,P2,31
2023-11-28,P3,43
2023-11-29,P1,38
2023-11-29,P2,33
2023-11-29,P3,47
2023-11-30,P1,41
2023-11-30,P2,34
2023-11-30,P3,49
2023-12-01,P1,42
2023-12-01,P2,35
2023-12-01,P3,51
2023-12-02,P1,42
2023-12-02,P2,35
2023-12-02,P3,50
2023-12-03,P1,41
2023-12-03,P2,34
2023-12-03,P3,49
2023-12-04,P1,39
2023-12-04,P2,33
2023-12-04,P3,48
2023-12-05,P1,38
2023-12-05,P2,33
2023-12-05,P3,47
2023-12-06,P1,37
2023-12-06,P2,32
2023-12-06,P3,45
2023-12-07,P1,36
2023-12-07,P2,31
2023-12-07,P3,44
2023-12-08,P1,34
2023-12-08,P2,30
2023-12-08,P3,42
2024-11-27,P1,33
2024-11-27,P2,29
2024-11-27,P3,41
2024-11-28,P1,36
2024-11-28,P2,31
2024-11-28,P3,45
2024-11-29,P1,39
2024-11-29,P2,32
2024-11-29,P3,47
2024-11-30,P1,40
2024-11-30,P2,33
2024-11-30,P3,49
2024-12-01,P1,40
2024-12-01,P2,33
2024-12-01,P3,48
2024-12-02,P1,38
2024-12-02,P2,32
2024-12-02,P3,47
2024-12-03,P1,37
2024-12-03,P2,31
2024-12-03,P3,45
2024-12-05,P1,34
2024-12-05,P2,29
2024-12-05,P3,42
2024-12-06,P1,32
2024-12-06,P2,28
2024-12-06,P3,40
2024-12-07,P1,31
2024-12-07,P2,27
2024-12-07,P3,38
2024-12-08,P1,29
2024-12-08,P2,27
2024-12-08,P3,37
2025-11-27,P1,26
2025-11-27,P2,24
2025-11-27,P3,33
2025-11-28,P1,30
2025-11-28,P2,26
2025-11-28,P3,37
2025-11-29,P1,33
2025-11-29,P2,28
2025-11-29,P3,41
2025-11-30,P1,35
2025-11-30,P2,30
2025-11-30,P3,44
2025-12-01,P1,37
2025-12-01,P2,31
2025-12-01,P3,46
2025-12-02,P1,38
2025-12-02,P2,31
2025-12-02,P3,47
2025-12-03,P1,37
2025-12-03,P2,31
2025-12-03,P3,46
2025-12-04,P1,36
2025-12-04,P2,30
2025-12-04,P3,45
2025-12-05,P1,35
2025-12-05,P2,29
2025-12-05,P3,44
2025-12-06,P1,34
2025-12-06,P2,29
2025-12-06,P3,43
2025-12-07,P1,33
2025-12-07,P2,28
2025-12-07,P3,41
2025-12-08,P1,32
2025-12-08,P2,28
2025-12-08,P3,40
