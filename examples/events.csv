event,lanes,circle,min-heat,order,limit,notes
1 Girls 100 Free,,1,,fastest first,8,timed final
2 Boys 50 Back,6,,,,,prelims
3 Girls 200 Fly,,,,,,
