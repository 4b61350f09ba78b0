date,low,high,light,day_length
2026-01-01,4.3,8.4,0.3,4.4
2026-01-02,5.2,9.3,0.2,4.4
2026-01-03,4.4,8.5,0.4,4.4
2026-01-04,4.3,8.5,0.4,4.5
2026-01-05,3.6,7.7,0.3,4.6
2026-01-06,3.6,7.7,0.3,4.6
2026-01-07,3.7,7.9,0.4,4.7
2026-01-08,3.0,7.2,0.4,4.7
2026-01-09,4.4,8.7,0.6,4.8
2026-01-10,3.5,7.8,0.5,4.9
2026-01-11,5.5,9.8,0.8,4.9
2026-01-12,5.4,9.6,0.5,5.0
2026-01-13,5.4,9.6,0.5,5.1
2026-01-14,5.3,9.7,0.8,5.2
2026-01-15,3.3,7.5,0.5,5.3
2026-01-16,2.4,6.7,0.7,5.3
2026-01-17,2.9,7.3,0.8,5.4
2026-01-18,3.1,7.4,0.6,5.5
2026-01-19,2.2,6.6,1.0,5.6
2026-01-20,2.9,7.3,1.0,5.7
2026-01-21,2.3,6.7,0.9,5.8
2026-01-22,4.4,8.9,1.2,5.9
2026-01-23,2.8,7.1,0.9,6.0
2026-01-24,2.2,6.9,1.5,6.1
2026-01-25,1.7,6.3,1.4,6.2
2026-01-26,5.1,9.5,0.9,6.3
2026-01-27,4.5,9.0,1.3,6.4
2026-01-28,3.4,8.0,1.4,6.5
2026-01-29,2.4,6.8,1.0,6.6
2026-01-30,1.0,5.7,1.7,6.7
2026-01-31,0.9,5.8,2.1,6.8
2026-02-01,3.1,7.9,1.9,6.9
2026-02-02,1.1,5.9,1.9,7.0
2026-02-03,2.3,7.3,2.5,7.1
2026-02-04,2.3,7.2,2.0,7.2
2026-02-05,2.2,7.3,2.4,7.3
2026-02-06,4.6,9.6,2.4,7.4
2026-02-07,4.1,8.9,1.9,7.5
2026-02-08,3.7,8.6,2.2,7.6
2026-02-09,3.4,8.4,2.4,7.7
2026-02-10,3.6,8.4,1.9,7.8
2026-02-11,3.8,9.1,3.3,7.9
2026-02-12,3.7,8.5,2.0,8.0
2026-02-13,4.7,10.2,3.8,8.1
2026-02-14,3.0,7.8,2.1,8.2
2026-02-15,3.5,9.3,4.1,8.3
2026-02-16,4.1,9.8,4.1,8.4
2026-02-17,3.2,8.6,3.2,8.5
2026-02-18,5.4,10.7,3.2,8.7
2026-02-19,3.0,8.1,2.7,8.8
2026-02-20,3.3,8.5,2.9,8.9
2026-02-21,4.2,9.8,4.0,9.0
2026-02-22,4.0,9.9,4.4,9.1
2026-02-23,4.0,9.7,4.0,9.2
2026-02-24,1.5,7.1,4.0,9.3
2026-02-25,1.1,7.3,5.3,9.4
2026-02-26,0.7,6.7,4.8,9.5
2026-02-27,0.5,5.9,3.2,9.6
2026-02-28,2.0,8.8,6.6,9.7
2026-03-01,0.4,7.1,6.5,9.9
2026-03-02,1.1,7.1,5.0,10.0
2026-03-03,2.3,8.9,6.2,10.1
2026-03-04,3.5,9.1,3.8,10.2
2026-03-05,4.0,9.9,4.4,10.3
2026-03-06,4.1,10.4,5.4,10.4
2026-03-07,4.2,10.1,4.6,10.5
2026-03-08,4.1,10.0,4.5,10.6
2026-03-09,4.4,12.0,8.6,10.7
2026-03-10,4.9,12.0,7.5,10.8
2026-03-11,5.5,12.1,6.2,11.0
2026-03-12,6.7,13.5,6.5,11.1
2026-03-13,7.6,15.9,10.3,11.2
2026-03-14,6.3,13.4,7.5,11.3
2026-03-15,5.9,12.2,5.5,11.4
2026-03-16,5.4,12.3,7.1,11.5
2026-03-17,7.3,13.8,6.1,11.6
2026-03-18,7.9,14.1,5.4,11.7
2026-03-19,6.6,13.3,6.3,11.8
2026-03-20,7.5,15.3,9.2,11.9
2026-03-21,7.0,16.2,12.4,12.1
2026-03-22,6.2,15.2,11.9,12.2
2026-03-23,5.1,12.7,8.6,12.3
2026-03-24,5.4,12.4,7.3,12.4
2026-03-25,4.0,13.1,12.1,12.5
2026-03-26,4.8,12.5,8.9,12.6
2026-03-27,7.0,17.0,14.3,12.7
2026-03-28,7.3,17.0,13.5,12.8
2026-03-29,4.9,14.3,12.9,13.0
2026-03-30,4.1,11.8,8.8,13.1
2026-03-31,4.5,11.6,7.2,13.2
2026-04-01,4.8,11.9,7.4,13.3
2026-04-02,6.0,15.7,13.5,13.4
2026-04-03,3.6,14.4,16.2,13.5
2026-04-04,5.2,16.2,16.8,13.6
2026-04-05,5.0,16.0,16.8,13.7
2026-04-06,5.9,14.2,10.0,13.8
2026-04-07,6.5,14.7,9.9,14.0
2026-04-08,8.0,19.2,17.2,14.1
2026-04-09,-2.5,17.0,16.9,14.2
2026-04-10,6.3,17.4,16.7,14.3
2026-04-11,5.1,13.1,9.4,14.4
2026-04-12,3.6,14.8,17.1,14.5
2026-04-13,3.9,15.0,17.0,14.6
2026-04-14,4.9,16.3,17.7,14.7
2026-04-15,6.4,15.8,12.9,14.9
2026-04-16,3.8,13.6,13.8,15.0
2026-04-17,6.5,16.4,14.1,15.1
2026-04-18,6.1,15.0,11.5,15.2
2026-04-19,7.8,16.6,11.2,15.3
2026-04-20,9.6,21.9,19.6,15.4
2026-04-21,10.4,19.3,11.8,15.5
2026-04-22,6.8,18.5,18.3,15.7
2026-04-23,6.5,16.6,14.7,15.8
2026-04-24,6.7,15.1,10.6,15.9
2026-04-25,6.2,19.9,23.2,16.0
2026-04-26,5.6,19.2,23.0,16.1
2026-04-27,7.7,18.7,16.6,16.2
2026-04-28,6.3,16.1,13.8,16.3
2026-04-29,6.6,16.7,14.5,16.4
2026-04-30,7.8,20.0,19.3,16.6
2026-05-01,7.4,17.7,15.0,16.7
2026-05-02,8.0,22.2,24.4,16.8
2026-05-03,6.7,17.7,16.6,16.9
2026-05-04,7.6,22.0,24.8,17.0
2026-05-05,9.0,20.5,18.0,17.1
2026-05-06,8.2,20.6,19.8,17.2
2026-05-07,9.5,21.9,19.9,17.4
2026-05-08,9.4,19.7,15.0,17.5
2026-05-09,9.4,18.6,12.4,17.6
2026-05-10,8.6,20.9,19.7,17.7
2026-05-11,7.8,21.8,23.8,17.8
2026-05-12,7.8,20.6,20.8,17.9
2026-05-13,8.3,21.4,21.6,18.0
2026-05-14,8.1,21.2,21.9,18.1
2026-05-15,8.1,19.2,17.0,18.2
2026-05-16,10.3,23.3,21.4,18.4
2026-05-17,10.2,23.6,22.4,18.5
2026-05-18,7.6,20.2,20.6,18.6
2026-05-19,6.8,20.7,23.6,18.7
2026-05-20,7.6,22.2,25.1,18.8
2026-05-21,7.0,19.9,21.3,18.9
2026-05-22,7.6,24.0,29.7,19.0
2026-05-23,10.1,24.9,25.8,19.1
2026-05-24,8.2,19.9,18.4,19.2
2026-05-25,10.7,24.6,23.7,19.3
2026-05-26,9.7,20.7,16.5,19.4
2026-05-27,9.4,20.3,16.3,19.5
2026-05-28,9.8,21.6,18.5,19.6
2026-05-29,9.0,19.5,15.6,19.7
2026-05-30,7.7,24.4,30.4,19.8
2026-05-31,8.1,19.4,17.2,19.9
2026-06-01,7.2,18.4,17.1,20.0
2026-06-02,8.9,25.8,30.6,20.1
2026-06-03,9.2,26.7,32.0,20.2
2026-06-04,6.3,19.5,22.0,20.3
2026-06-05,7.9,24.5,30.0,20.4
2026-06-06,7.5,19.0,17.8,20.4
2026-06-07,9.0,21.9,21.1,20.5
2026-06-08,8.8,20.6,18.6,20.6
2026-06-09,11.0,21.5,15.3,20.7
2026-06-10,10.8,25.4,25.3,20.7
2026-06-11,10.9,23.8,21.3,20.8
2026-06-12,10.5,25.8,26.8,20.8
2026-06-13,10.6,28.8,33.6,20.9
2026-06-14,11.3,27.9,30.0,20.9
2026-06-15,11.1,23.6,20.2,21.0
2026-06-16,11.3,22.0,16.0,21.0
2026-06-17,10.4,21.8,17.7,21.1
2026-06-18,12.4,26.1,23.2,21.1
2026-06-19,11.0,23.4,20.1,21.1
2026-06-20,12.3,23.9,18.1,21.1
2026-06-21,11.4,27.3,28.5,21.1
2026-06-22,12.9,24.1,17.0,21.1
2026-06-23,13.1,26.9,23.3,21.1
2026-06-24,14.1,25.0,16.6,21.1
2026-06-25,12.7,29.5,30.4,21.1
2026-06-26,12.6,23.7,16.8,21.1
2026-06-27,12.0,29.2,31.5,21.1
2026-06-28,11.1,25.1,23.8,21.0
2026-06-29,12.5,30.2,32.6,21.0
2026-06-30,13.2,25.6,20.2,20.9
2026-07-01,13.7,25.9,19.6,20.9
2026-07-02,13.3,24.5,17.1,20.8
2026-07-03,13.1,25.0,18.8,20.8
2026-07-04,12.1,24.9,20.8,20.7
2026-07-05,13.8,26.3,20.4,20.7
2026-07-06,13.6,27.8,24.2,20.6
2026-07-07,14.0,24.4,15.2,20.5
2026-07-08,15.1,27.3,19.4,20.4
2026-07-09,14.3,28.8,24.9,20.4
2026-07-10,11.1,22.7,18.2,20.3
2026-07-11,11.7,22.7,16.6,20.2
2026-07-12,10.6,27.0,29.4,20.1
2026-07-13,11.6,28.0,29.6,20.0
2026-07-14,10.0,23.0,21.5,19.9
2026-07-15,10.5,27.9,31.9,19.8
2026-07-16,11.8,24.4,20.4,19.7
2026-07-17,10.4,25.1,25.5,19.6
2026-07-18,10.6,23.6,21.3,19.5
2026-07-19,11.3,22.2,16.3,19.4
2026-07-20,11.5,21.9,15.2,19.3
2026-07-21,10.8,21.8,16.7,19.2
2026-07-22,12.4,22.8,15.3,19.1
2026-07-23,10.4,24.9,25.1,19.0
2026-07-24,10.9,22.6,18.4,18.9
2026-07-25,12.2,25.1,21.2,18.8
2026-07-26,11.3,22.0,16.0,18.7
2026-07-27,11.8,28.1,29.2,18.6
2026-07-28,11.1,27.3,29.2,18.5
2026-07-29,11.1,27.2,28.8,18.4
2026-07-30,11.3,22.9,18.0,18.2
2026-07-31,11.6,23.5,19.0,18.1
2026-08-01,10.9,23.5,20.3,18.0
2026-08-02,11.2,23.9,20.6,17.9
2026-08-03,11.4,20.7,12.6,17.8
2026-08-04,12.0,23.8,18.6,17.7
2026-08-05,12.9,22.3,13.0,17.6
2026-08-06,12.7,23.3,15.7,17.5
2026-08-07,10.7,23.4,20.8,17.4
2026-08-08,10.7,23.8,21.7,17.2
2026-08-09,11.8,25.2,22.3,17.1
2026-08-10,11.0,21.9,16.4,17.0
2026-08-11,12.3,27.1,25.7,16.9
2026-08-12,13.5,26.2,20.6,16.8
2026-08-13,14.2,23.2,11.9,16.7
2026-08-14,11.4,23.8,19.9,16.6
2026-08-15,11.7,24.6,21.1,16.4
2026-08-16,11.1,22.7,18.0,16.3
2026-08-17,12.3,23.6,17.5,16.2
2026-08-18,10.3,23.4,21.6,16.1
2026-08-19,12.0,23.6,18.1,16.0
2026-08-20,10.8,22.9,19.3,15.9
2026-08-21,11.6,21.1,13.2,15.8
2026-08-22,11.6,21.8,14.6,15.7
2026-08-23,12.3,21.0,11.3,15.5
2026-08-24,10.8,22.1,17.5,15.4
2026-08-25,10.4,21.6,17.2,15.3
2026-08-26,9.5,17.5,9.6,15.2
2026-08-27,10.0,21.8,18.7,15.1
2026-08-28,9.0,19.5,15.4,15.0
2026-08-29,11.3,22.2,16.6,14.9
2026-08-30,11.9,20.9,11.8,14.7
2026-08-31,11.5,19.5,9.6,14.6
2026-09-01,13.1,21.7,10.9,14.5
2026-09-02,13.7,24.6,16.4,14.4
2026-09-03,12.6,21.8,12.4,14.3
2026-09-04,11.3,20.9,13.2,14.2
2026-09-05,9.4,19.4,14.3,14.1
2026-09-06,10.4,20.4,14.3,14.0
2026-09-07,10.7,19.0,10.3,13.8
2026-09-08,10.2,20.4,14.8,13.7
2026-09-09,11.6,18.9,7.7,13.6
2026-09-10,11.1,18.4,8.0,13.5
2026-09-11,12.5,22.2,13.5,13.4
2026-09-12,11.5,21.0,13.1,13.3
2026-09-13,12.4,21.0,11.0,13.2
2026-09-14,13.5,22.0,10.8,13.1
2026-09-15,14.1,21.6,8.4,13.0
2026-09-16,13.0,23.2,14.5,12.8
2026-09-17,12.1,20.3,10.1,12.7
2026-09-18,12.6,21.9,12.7,12.6
2026-09-19,11.5,19.0,8.2,12.5
2026-09-20,11.7,18.9,7.6,12.4
2026-09-21,10.9,19.1,10.1,12.3
2026-09-22,7.8,14.7,6.8,12.2
2026-09-23,8.0,14.7,6.5,12.1
2026-09-24,6.1,14.8,11.1,11.9
2026-09-25,7.0,15.2,10.0,11.8
2026-09-26,8.8,15.6,6.7,11.7
2026-09-27,8.2,14.4,5.3,11.6
2026-09-28,7.3,13.4,5.0,11.5
2026-09-29,7.9,14.7,6.7,11.4
2026-09-30,7.8,14.1,5.6,11.3
2026-10-01,8.9,16.9,9.4,11.2
2026-10-02,9.0,14.8,4.5,11.1
2026-10-03,6.8,12.9,5.0,11.0
2026-10-04,6.9,14.7,9.1,10.8
2026-10-05,5.1,11.5,5.6,10.7
2026-10-06,3.1,9.5,5.9,10.6
2026-10-07,7.2,14.1,6.7,10.5
2026-10-08,6.8,13.1,5.5,10.4
2026-10-09,7.7,13.3,3.9,10.3
2026-10-10,8.4,14.0,4.0,10.2
2026-10-11,7.6,14.7,7.5,10.1
2026-10-12,7.6,13.5,4.4,10.0
2026-10-13,9.1,14.8,4.0,9.9
2026-10-14,11.0,16.9,4.6,9.7
2026-10-15,9.5,16.0,6.1,9.6
2026-10-16,11.2,17.4,5.2,9.5
2026-10-17,8.9,14.9,4.8,9.4
2026-10-18,10.2,16.4,5.2,9.3
2026-10-19,10.0,15.8,4.1,9.2
2026-10-20,8.7,14.8,5.0,9.1
2026-10-21,7.7,12.8,2.6,9.0
2026-10-22,8.5,14.6,5.1,8.9
2026-10-23,9.0,14.4,3.3,8.8
2026-10-24,8.3,13.6,3.0,8.7
2026-10-25,5.0,10.2,2.8,8.5
2026-10-26,5.2,10.7,3.7,8.4
2026-10-27,7.1,12.3,2.9,8.3
2026-10-28,7.5,12.4,2.3,8.2
2026-10-29,7.9,13.6,3.9,8.1
2026-10-30,8.0,13.2,2.8,8.0
2026-10-31,10.0,15.6,3.7,7.9
2026-11-01,9.5,14.5,2.5,7.8
2026-11-02,9.2,13.9,1.7,7.7
2026-11-03,9.1,13.9,2.1,7.6
2026-11-04,8.7,13.5,1.9,7.5
2026-11-05,9.4,14.4,2.3,7.4
2026-11-06,7.3,12.1,1.9,7.3
2026-11-07,5.9,10.7,1.9,7.2
2026-11-08,5.8,10.5,1.7,7.1
2026-11-09,5.4,9.9,1.2,7.0
2026-11-10,8.4,12.9,1.2,6.9
2026-11-11,6.2,10.9,1.7,6.8
2026-11-12,4.5,9.0,1.2,6.7
2026-11-13,4.9,9.4,1.2,6.6
2026-11-14,6.3,10.8,1.4,6.5
2026-11-15,7.4,12.1,1.8,6.4
2026-11-16,5.0,9.4,0.8,6.3
2026-11-17,4.6,8.9,0.8,6.2
2026-11-18,2.6,7.0,1.1,6.1
2026-11-19,4.5,9.0,1.2,6.0
2026-11-20,4.7,9.3,1.4,5.9
2026-11-21,6.7,11.2,1.2,5.8
2026-11-22,3.9,8.2,0.8,5.7
2026-11-23,5.0,9.3,0.6,5.6
2026-11-24,6.1,10.5,1.0,5.5
2026-11-25,5.5,10.0,1.1,5.4
2026-11-26,3.8,8.1,0.9,5.3
2026-11-27,3.8,8.1,0.7,5.3
2026-11-28,4.0,8.3,0.8,5.2
2026-11-29,5.6,9.8,0.5,5.1
2026-11-30,4.6,8.8,0.5,5.0
2026-12-01,4.6,8.7,0.4,4.9
2026-12-02,6.1,10.4,0.6,4.9
2026-12-03,6.8,11.0,0.4,4.8
2026-12-04,6.7,10.9,0.5,4.7
2026-12-05,6.2,10.4,0.4,4.7
2026-12-06,7.1,11.2,0.3,4.6
2026-12-07,3.6,7.7,0.4,4.6
2026-12-08,4.4,8.6,0.4,4.5
2026-12-09,3.6,7.8,0.5,4.4
2026-12-10,3.9,8.0,0.3,4.4
2026-12-11,3.6,7.8,0.5,4.4
2026-12-12,2.8,6.9,0.2,4.3
2026-12-13,2.7,6.8,0.3,4.3
2026-12-14,2.0,6.1,0.3,4.2
2026-12-15,3.3,7.4,0.3,4.2
2026-12-16,3.1,7.2,0.2,4.2
2026-12-17,1.8,5.9,0.3,4.2
2026-12-18,3.2,7.3,0.2,4.1
2026-12-19,3.3,7.4,0.4,4.1
2026-12-20,2.1,6.2,0.2,4.1
2026-12-21,1.8,5.9,0.4,4.1
2026-12-22,4.2,8.3,0.2,4.1
2026-12-23,4.1,8.1,0.2,4.1
2026-12-24,3.0,7.1,0.4,4.1
2026-12-25,3.4,7.5,0.3,4.1
2026-12-26,4.1,8.3,0.3,4.2
2026-12-27,4.5,8.6,0.3,4.2
2026-12-28,4.0,8.1,0.3,4.2
2026-12-29,4.4,8.5,0.2,4.2
2026-12-30,4.0,8.0,0.2,4.3
2026-12-31,1.9,6.0,0.2,4.3
