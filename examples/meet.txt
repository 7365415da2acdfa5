HEAT SHEET
4 lanes, 3 heats circle seeded, minimum heat size 3, draw 2027

1 Girls 100 Free
================
4 lanes, 1 heat circle seeded, minimum heat size 3, fastest first, limit 8
 Heat  Lane  Name           Team        Time
    1     1  Jo Walsh       Marlins  1:00.12
    1     2  Ada Okafor     Otters     58.91
    1     3  Fay Chen       Marlins    59.40
    1     4  Gita Rao       Marlins  1:01.75

    2     1  Hana Sato      Marlins  1:06.08
    2     2  Dina Haddad    Otters   1:01.75
    2     3  Bea Lindqvist  Otters   1:04.20
    2     4  Elsa Novak     Otters   1:09.33

Alt 1        Ines Costa     Marlins  1:12.50
Alt 2        Cora Diaz      Otters        NT

2 Boys 50 Back
==============
6 lanes, 3 heats circle seeded, minimum heat size 3
Heat  Lane  Name         Team      Time
   1     2  Piet de Wit  Otters   35.62
   1     3  Quinn Adams  Marlins  31.87
   1     4  Omar Reyes   Otters   33.10

3 Girls 200 Fly
===============
4 lanes, 3 heats circle seeded, minimum heat size 3
No entries.
