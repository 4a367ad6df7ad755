season,patch,ground,new_ground
2023,Beach,,
2023,Gully,,
2023,Ridge,Ridge East + Ridge West,
2023,Stack,,
2023,Arch,,
2024,Shore,Beach + Gully,
2025,Ridge East,,
2025,Ridge West,,
2025,Moraine,,Moraine
