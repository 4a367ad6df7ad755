season,patch,area
2023,Beach,520
2023,Gully,260
2023,Ridge,1150
2023,Stack,190
2023,Arch,300
