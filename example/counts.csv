date,patch,nests,reject_reason
2023-12-01,Beach,412,
2023-12-06,Beach,371,
2023-12-02,Gully,188,
2023-12-05,Ridge,905,
2023-12-05,Ridge,921,
2023-12-07,Stack,143,
2024-11-30,Shore,571,
2024-12-04,Shore,498,
2024-12-01,Beach,389,
2024-12-03,Ridge,610,fog came in halfway
2024-12-06,Ridge,774,
2025-12-02,Shore,540,
2025-12-03,Ridge East,502,
2025-12-07,Ridge East,371,
2025-12-05,Ridge West,366,
2025-12-06,Stack,131,
2025-12-06,Moraine,24,
2025-12-19,Moraine,17,
