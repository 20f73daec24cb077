# Hawks v Owls. As recorded, every free throw is right.
home Hawks Diaz Okafor Novak Reyes Shah Tran
away Owls Lee Kim Moss Park Quinn Vega

period 1
9:41 foul F1 Diaz personal
9:02 play Lee layup
8:15 foul F2 Okafor shooting2
8:15 free-throw F2 Kim made
8:15 free-throw F2 Kim missed
7:12 foul F3 Novak personal
6:30 foul F4 Lee personal
6:30 sub Tran for Shah
5:48 foul F5 Diaz offensive
4:10 foul F6 Reyes personal
4:10 free-throw F6 Moss made
4:10 free-throw F6 Moss made
0:03.4 play Tran three

period 2
9:20 foul F7 Kim personal
8:44 foul F8 Diaz personal
7:05 foul F9 Moss personal
6:18 foul F10 Okafor personal
5:31 foul F11 Park and-one
5:31 free-throw F11 Reyes made
3:57 foul F12 Diaz personal
2:40 foul F13 Lee personal
1:15 play Diaz jump shot
