event,name,team,time
1 Girls 100 Free,Ada Okafor,Otters,58.91
1 Girls 100 Free,Bea Lindqvist,Otters,1:04.20
1 Girls 100 Free,Cora Diaz,Otters,NT
1 Girls 100 Free,Dina Haddad,Otters,1:01.75
1 Girls 100 Free,Elsa Novak,Otters,1:09.33
2 Boys 50 Back,Omar Reyes,Otters,33.10
2 Boys 50 Back,Piet de Wit,Otters,35.62
1 Girls 100 Free,Fay Chen,Marlins,59.40
1 Girls 100 Free,Gita Rao,Marlins,1:01.75
1 Girls 100 Free,Hana Sato,Marlins,1:06.08
1 Girls 100 Free,Ines Costa,Marlins,1:12.50
1 Girls 100 Free,Jo Walsh,Marlins,1:00.12
2 Boys 50 Back,Quinn Adams,Marlins,31.87
