HEAT SHEET
4 lanes, 2 heats circle seeded, minimum heat size 3, draw 2027

1 Girls 100 Free
================
Heat  Lane  Name           Team        Time
   1     1  Cora Diaz      Otters        NT
   1     2  Elsa Novak     Otters   1:09.33
   1     3  Ines Costa     Marlins  1:12.50

   2     1  Bea Lindqvist  Otters   1:04.20
   2     2  Fay Chen       Marlins    59.40
   2     3  Gita Rao       Marlins  1:01.75

   3     1  Dina Haddad    Otters   1:01.75
   3     2  Ada Okafor     Otters     58.91
   3     3  Jo Walsh       Marlins  1:00.12
   3     4  Hana Sato      Marlins  1:06.08

2 Boys 50 Back
==============
Heat  Lane  Name         Team      Time
   1     1  Piet de Wit  Otters   35.62
   1     2  Quinn Adams  Marlins  31.87
   1     3  Omar Reyes   Otters   33.10
