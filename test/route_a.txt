corner 0 0
corner 0.6 -0.1
corner 1.3 0.8 sharp
bolt 0.14 180
corner 2 0.8 sharp
corner 2.7 1.3
bolt 0.3606 30
corner 3.3 1.7 sharp
corner 4 2 sharp
bolt 0.774 60
corner 4.7 2.5
corner 5.4 2.5 sharp
corner 6.1 3 sharp
bolt 0.24 30
corner 6.7 3 sharp
corner 7.4 3
corner 8.1 3.8
bolt 0 60
corner 8.8 4
corner 9.4 4 sharp
bolt 0 18
corner 10.1 3.9 sharp
corner 10.8 4.5
bolt 0.161 60
corner 11.5 4.9
corner 12.2 4.7 sharp
corner 12.8 5.5
bolt 0.076 30
corner 13.5 5.8
corner 14.2 5.7 sharp
bolt 0 60
corner 14.9 6.7 sharp
corner 15.5 7.1 sharp
bolt 0.457 30
corner 16.2 7.4 sharp
corner 16.9 7.2 sharp
corner 17.6 7.8 sharp
bolt 0 30
corner 18.3 8 sharp
corner 18.9 8.7
bolt 0.1414 60
corner 19.6 8.8 sharp
corner 20.3 9.3
bolt 0.3536 180
corner 21 9.4
corner 21.6 9.8 sharp
bolt 0.566 60
corner 22.3 9.9 sharp
corner 23 10.4 sharp
corner 23.7 10.5 sharp
bolt 0.516 120
corner 24.4 11
corner 25 10.9 sharp
bolt 0.283 120
corner 25.7 11
corner 26.4 11.1
corner 27.1 11.3 sharp
bolt 0 120
corner 27.7 11.9 sharp
corner 28.4 11.9 sharp
bolt 0.344 60
corner 29.1 12.4 sharp
corner 29.8 12.9 sharp
corner 30.5 13.4
bolt 0 30
corner 31.1 13.9 sharp
corner 31.8 14
bolt 0.1414 60
corner 32.5 14.1 sharp
corner 33.2 14.8 sharp
bolt 0.216 60
corner 33.8 15.2 sharp
corner 34.5 15.1
bolt 0.645 60
corner 35.2 15.5
corner 35.9 16.3 sharp
corner 36.6 16.3
bolt 0.2884 18
corner 37.2 16.7 sharp
corner 37.9 17.1
bolt 0.43 30
corner 38.6 16.6 sharp
corner 39.3 17.5 sharp
corner 40 17.4 sharp
belayer 1.5
kit 6 7 10 3 3
