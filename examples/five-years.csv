date,low,high,light,day_length
2022-01-01,4.4,8.5,0.3,4.4
2022-01-02,4.7,8.8,0.2,4.4
2022-01-03,3.8,7.9,0.5,4.4
2022-01-04,4.8,9.0,0.5,4.5
2022-01-05,4.1,8.2,0.4,4.6
2022-01-06,4.6,8.7,0.3,4.6
2022-01-07,5.0,9.2,0.4,4.7
2022-01-08,4.0,8.2,0.4,4.7
2022-01-09,4.6,8.9,0.5,4.8
2022-01-10,2.8,7.1,0.4,4.9
2022-01-11,4.7,9.0,0.7,4.9
2022-01-12,4.7,8.9,0.4,5.0
2022-01-13,4.7,8.9,0.4,5.1
2022-01-14,5.1,9.5,0.6,5.2
2022-01-15,2.9,7.1,0.3,5.3
2022-01-16,1.7,6.0,0.3,5.3
2022-01-17,1.5,5.9,0.5,5.4
2022-01-18,0.6,4.9,0.4,5.5
2022-01-19,0.0,4.4,0.7,5.6
2022-01-20,1.2,5.6,0.8,5.7
2022-01-21,1.3,5.7,0.7,5.8
2022-01-22,3.1,7.6,0.9,5.9
2022-01-23,1.0,5.3,0.7,6.0
2022-01-24,0.1,4.8,1.4,6.1
2022-01-25,-1.2,3.4,1.2,6.2
2022-01-26,1.8,6.2,0.6,6.3
2022-01-27,2.5,7.0,0.7,6.4
2022-01-28,1.4,6.0,0.7,6.5
2022-01-29,1.4,5.8,0.4,6.6
2022-01-30,0.7,5.4,0.7,6.7
2022-01-31,0.5,5.4,0.9,6.8
2022-02-01,3.1,7.9,0.7,6.9
2022-02-02,1.1,5.9,0.9,7.0
2022-02-03,3.3,8.3,0.8,7.1
2022-02-04,4.1,9.0,1.0,7.2
2022-02-05,3.6,8.7,1.3,7.3
2022-02-06,5.6,10.6,1.7,7.4
2022-02-07,5.2,10.0,1.4,7.5
2022-02-08,4.6,9.5,1.6,7.6
2022-02-09,4.1,9.1,1.7,7.7
2022-02-10,5.4,10.2,1.1,7.8
2022-02-11,3.5,8.8,2.0,7.9
2022-02-12,3.3,8.1,1.4,8.0
2022-02-13,4.2,9.7,2.7,8.1
2022-02-14,2.7,7.5,1.7,8.2
2022-02-15,3.0,8.8,3.3,8.3
2022-02-16,4.7,10.4,3.5,8.4
2022-02-17,3.2,8.6,3.4,8.5
2022-02-18,5.9,11.2,3.2,8.7
2022-02-19,2.8,7.9,2.8,8.8
2022-02-20,2.6,7.8,2.7,8.9
2022-02-21,2.9,8.5,3.6,9.0
2022-02-22,3.4,9.3,3.9,9.1
2022-02-23,2.6,8.3,3.8,9.2
2022-02-24,0.3,5.9,4.1,9.3
2022-02-25,0.6,6.8,5.3,9.4
2022-02-26,0.2,6.2,4.8,9.5
2022-02-27,-0.6,4.8,3.4,9.6
2022-02-28,1.7,8.5,7.0,9.7
2022-03-01,0.0,6.7,6.7,9.9
2022-03-02,0.3,6.3,4.8,10.0
2022-03-03,1.3,7.9,5.6,10.1
2022-03-04,2.4,8.0,3.0,10.2
2022-03-05,3.1,9.0,3.6,10.3
2022-03-06,2.7,9.0,3.5,10.4
2022-03-07,2.9,8.8,3.5,10.5
2022-03-08,2.4,8.3,3.4,10.6
2022-03-09,2.5,10.1,7.2,10.7
2022-03-10,2.7,9.8,7.0,10.8
2022-03-11,3.3,9.9,6.3,11.0
2022-03-12,4.6,11.4,6.4,11.1
2022-03-13,4.9,13.2,9.6,11.2
2022-03-14,3.6,10.7,7.5,11.3
2022-03-15,3.5,9.8,5.2,11.4
2022-03-16,3.4,10.3,7.3,11.5
2022-03-17,5.4,11.9,6.0,11.6
2022-03-18,5.9,12.1,5.7,11.7
2022-03-19,5.0,11.7,6.1,11.8
2022-03-20,6.3,14.1,8.6,11.9
2022-03-21,5.4,14.6,12.9,12.1
2022-03-22,5.2,14.2,11.7,12.2
2022-03-23,4.2,11.8,8.8,12.3
2022-03-24,4.2,11.2,7.4,12.4
2022-03-25,3.3,12.4,10.5,12.5
2022-03-26,4.3,12.0,8.4,12.6
2022-03-27,6.8,16.8,12.0,12.7
2022-03-28,7.3,17.0,10.6,12.8
2022-03-29,5.2,14.6,11.0,13.0
2022-03-30,4.5,12.2,7.1,13.1
2022-03-31,4.6,11.7,6.4,13.2
2022-04-01,4.4,11.5,7.0,13.3
2022-04-02,5.9,15.6,12.5,13.4
2022-04-03,4.8,15.6,15.3,13.5
2022-04-04,7.5,18.5,13.2,13.6
2022-04-05,5.9,16.9,14.9,13.7
2022-04-06,7.1,15.4,8.7,13.8
2022-04-07,7.6,15.8,7.3,14.0
2022-04-08,8.7,19.9,11.6,14.1
2022-04-09,-2.0,17.5,13.2,14.2
2022-04-10,6.8,17.9,13.9,14.3
2022-04-11,5.2,13.2,7.7,14.4
2022-04-12,3.7,14.9,13.9,14.5
2022-04-13,4.7,15.8,12.9,14.6
2022-04-14,6.7,18.1,12.5,14.7
2022-04-15,8.6,18.0,8.7,14.9
2022-04-16,6.8,16.6,9.9,15.0
2022-04-17,9.5,19.4,11.3,15.1
2022-04-18,8.5,17.4,8.5,15.2
2022-04-19,9.0,17.8,9.7,15.3
2022-04-20,10.3,22.6,16.3,15.4
2022-04-21,11.0,19.9,11.9,15.5
2022-04-22,6.4,18.1,18.8,15.7
2022-04-23,5.9,16.0,15.7,15.8
2022-04-24,5.2,13.6,10.9,15.9
2022-04-25,5.3,19.0,26.7,16.0
2022-04-26,5.6,19.2,24.5,16.1
2022-04-27,7.7,18.7,17.4,16.2
2022-04-28,5.6,15.4,12.8,16.3
2022-04-29,6.3,16.4,13.9,16.4
2022-04-30,7.5,19.7,20.4,16.6
2022-05-01,6.6,16.9,16.4,16.7
2022-05-02,7.2,21.4,26.4,16.8
2022-05-03,6.2,17.2,18.0,16.9
2022-05-04,7.3,21.7,27.3,17.0
2022-05-05,9.8,21.3,19.2,17.1
2022-05-06,9.5,21.9,21.9,17.2
2022-05-07,10.5,22.9,23.1,17.4
2022-05-08,9.9,20.2,18.5,17.5
2022-05-09,9.4,18.6,14.6,17.6
2022-05-10,8.8,21.1,24.1,17.7
2022-05-11,8.5,22.5,30.3,17.8
2022-05-12,8.3,21.1,24.3,17.9
2022-05-13,9.1,22.2,25.4,18.0
2022-05-14,8.3,21.4,27.1,18.1
2022-05-15,8.4,19.5,19.3,18.2
2022-05-16,10.8,23.8,21.7,18.4
2022-05-17,10.2,23.6,23.4,18.5
2022-05-18,6.7,19.3,21.5,18.6
2022-05-19,5.3,19.2,25.9,18.7
2022-05-20,5.8,20.4,27.7,18.8
2022-05-21,4.5,17.4,22.7,18.9
2022-05-22,5.8,22.2,32.6,19.0
2022-05-23,7.4,22.2,29.9,19.1
2022-05-24,6.2,17.9,20.5,19.2
2022-05-25,9.6,23.5,24.1,19.3
2022-05-26,8.6,19.6,18.2,19.4
2022-05-27,9.1,20.0,19.5,19.5
2022-05-28,8.9,20.7,19.2,19.6
2022-05-29,8.4,18.9,14.3,19.7
2022-05-30,7.1,23.8,25.0,19.8
2022-05-31,8.1,19.4,15.6,19.9
2022-06-01,7.5,18.7,15.7,20.0
2022-06-02,9.2,26.1,27.6,20.1
2022-06-03,9.7,27.2,29.8,20.2
2022-06-04,7.0,20.2,19.9,20.3
2022-06-05,9.6,26.2,28.1,20.4
2022-06-06,9.9,21.4,18.7,20.4
2022-06-07,10.7,23.6,19.2,20.5
2022-06-08,11.1,22.9,16.5,20.6
2022-06-09,13.2,23.7,13.4,20.7
2022-06-10,12.9,27.5,20.1,20.7
2022-06-11,12.8,25.7,16.6,20.8
2022-06-12,12.2,27.5,16.4,20.8
2022-06-13,12.7,30.9,22.8,20.9
2022-06-14,12.3,28.9,19.6,20.9
2022-06-15,12.0,24.5,14.9,21.0
2022-06-16,12.2,22.9,14.0,21.0
2022-06-17,11.2,22.6,14.3,21.1
2022-06-18,12.8,26.5,20.5,21.1
2022-06-19,11.0,23.4,19.4,21.1
2022-06-20,12.9,24.5,18.4,21.1
2022-06-21,12.5,28.4,28.5,21.1
2022-06-22,13.9,25.1,16.2,21.1
2022-06-23,13.7,27.5,19.4,21.1
2022-06-24,14.4,25.3,12.7,21.1
2022-06-25,12.2,29.0,24.3,21.1
2022-06-26,12.3,23.4,13.3,21.1
2022-06-27,12.5,29.7,27.9,21.1
2022-06-28,12.2,26.2,20.2,21.0
2022-06-29,12.7,30.4,29.7,21.0
2022-06-30,13.5,25.9,19.7,20.9
2022-07-01,14.2,26.4,21.2,20.9
2022-07-02,13.6,24.8,19.2,20.8
2022-07-03,12.9,24.8,17.5,20.8
2022-07-04,11.7,24.5,21.9,20.7
2022-07-05,12.5,25.0,23.1,20.7
2022-07-06,12.0,26.2,26.3,20.6
2022-07-07,12.5,22.9,16.6,20.5
2022-07-08,13.2,25.4,21.2,20.4
2022-07-09,12.8,27.3,28.7,20.4
2022-07-10,9.3,20.9,23.0,20.3
2022-07-11,11.1,22.1,23.7,20.2
2022-07-12,9.3,25.7,41.1,20.1
2022-07-13,9.3,25.7,41.1,20.0
2022-07-14,8.2,21.2,27.1,19.9
2022-07-15,8.0,25.4,39.8,19.8
2022-07-16,9.8,22.4,23.7,19.7
2022-07-17,8.4,23.1,24.0,19.6
2022-07-18,8.3,21.3,20.4,19.5
2022-07-19,9.3,20.2,17.8,19.4
2022-07-20,9.0,19.4,13.7,19.3
2022-07-21,8.7,19.7,14.4,19.2
2022-07-22,10.6,21.0,14.3,19.1
2022-07-23,9.1,23.6,26.5,19.0
2022-07-24,10.4,22.1,16.9,18.9
2022-07-25,11.7,24.6,23.0,18.8
2022-07-26,10.6,21.3,18.5,18.7
2022-07-27,11.1,27.4,32.3,18.6
2022-07-28,11.3,27.5,34.4,18.5
2022-07-29,11.2,27.3,35.5,18.4
2022-07-30,10.7,22.3,20.7,18.2
2022-07-31,11.5,23.4,21.7,18.1
2022-08-01,10.2,22.8,23.6,18.0
2022-08-02,10.8,23.5,25.7,17.9
2022-08-03,11.5,20.8,15.1,17.8
2022-08-04,11.8,23.6,21.8,17.7
2022-08-05,12.6,22.0,16.5,17.6
2022-08-06,13.3,23.9,21.2,17.5
2022-08-07,11.5,24.2,27.0,17.4
2022-08-08,11.9,25.0,26.9,17.2
2022-08-09,13.1,26.5,24.1,17.1
2022-08-10,11.9,22.8,19.5,17.0
2022-08-11,12.6,27.4,27.0,16.9
2022-08-12,13.7,26.4,24.3,16.8
2022-08-13,15.2,24.2,13.5,16.7
2022-08-14,12.1,24.5,22.1,16.6
2022-08-15,11.8,24.7,23.3,16.4
2022-08-16,11.0,22.6,17.5,16.3
2022-08-17,11.9,23.2,16.7,16.2
2022-08-18,9.5,22.6,18.8,16.1
2022-08-19,11.7,23.3,18.7,16.0
2022-08-20,10.4,22.5,19.3,15.9
2022-08-21,11.5,21.0,12.9,15.8
2022-08-22,11.1,21.3,16.0,15.7
2022-08-23,11.2,19.9,11.6,15.5
2022-08-24,9.4,20.7,16.7,15.4
2022-08-25,9.0,20.2,17.2,15.3
2022-08-26,9.0,17.0,10.1,15.2
2022-08-27,9.6,21.4,17.8,15.1
2022-08-28,8.5,19.0,13.5,15.0
2022-08-29,10.8,21.7,16.1,14.9
2022-08-30,11.6,20.6,11.3,14.7
2022-08-31,10.8,18.8,9.2,14.6
2022-09-01,12.5,21.1,9.7,14.5
2022-09-02,12.9,23.8,15.9,14.4
2022-09-03,10.9,20.1,11.6,14.3
2022-09-04,9.1,18.7,14.1,14.2
2022-09-05,7.7,17.7,15.8,14.1
2022-09-06,9.0,19.0,15.9,14.0
2022-09-07,9.6,17.9,10.1,13.8
2022-09-08,9.3,19.5,15.2,13.7
2022-09-09,10.0,17.3,8.4,13.6
2022-09-10,9.9,17.2,7.7,13.5
2022-09-11,11.2,20.9,12.7,13.4
2022-09-12,10.0,19.5,12.8,13.3
2022-09-13,10.3,18.9,10.6,13.2
2022-09-14,11.6,20.1,11.0,13.1
2022-09-15,12.4,19.9,8.4,13.0
2022-09-16,11.8,22.0,12.2,12.8
2022-09-17,11.5,19.7,8.4,12.7
2022-09-18,11.4,20.7,10.4,12.6
2022-09-19,9.3,16.8,5.5,12.5
2022-09-20,9.5,16.7,4.9,12.4
2022-09-21,9.3,17.5,6.1,12.3
2022-09-22,5.6,12.5,3.9,12.2
2022-09-23,6.9,13.6,4.0,12.1
2022-09-24,4.7,13.4,6.4,11.9
2022-09-25,5.1,13.3,6.0,11.8
2022-09-26,7.3,14.1,4.9,11.7
2022-09-27,7.4,13.6,4.1,11.6
2022-09-28,6.2,12.3,3.7,11.5
2022-09-29,5.6,12.4,4.6,11.4
2022-09-30,5.9,12.2,3.8,11.3
2022-10-01,7.3,15.3,5.7,11.2
2022-10-02,8.0,13.8,3.0,11.1
2022-10-03,5.9,12.0,3.7,11.0
2022-10-04,4.9,12.7,6.5,10.8
2022-10-05,2.7,9.1,5.0,10.7
2022-10-06,0.8,7.2,5.1,10.6
2022-10-07,5.5,12.4,5.3,10.5
2022-10-08,6.0,12.3,4.2,10.4
2022-10-09,6.9,12.5,2.8,10.3
2022-10-10,8.1,13.7,2.3,10.2
2022-10-11,7.7,14.8,4.1,10.1
2022-10-12,7.7,13.6,2.2,10.0
2022-10-13,9.4,15.1,2.2,9.9
2022-10-14,11.6,17.5,2.9,9.7
2022-10-15,10.4,16.9,4.6,9.6
2022-10-16,11.8,18.0,3.5,9.5
2022-10-17,8.8,14.8,3.7,9.4
2022-10-18,9.9,16.1,4.5,9.3
2022-10-19,9.7,15.5,3.3,9.2
2022-10-20,8.9,15.0,4.9,9.1
2022-10-21,7.8,12.9,2.4,9.0
2022-10-22,8.1,14.2,5.0,8.9
2022-10-23,8.3,13.7,3.2,8.8
2022-10-24,8.1,13.4,2.9,8.7
2022-10-25,4.8,10.0,2.6,8.5
2022-10-26,4.7,10.2,3.5,8.4
2022-10-27,6.7,11.9,2.9,8.3
2022-10-28,6.9,11.8,2.4,8.2
2022-10-29,7.6,13.3,4.0,8.1
2022-10-30,8.0,13.2,3.1,8.0
2022-10-31,10.1,15.7,4.1,7.9
2022-11-01,9.1,14.1,2.8,7.8
2022-11-02,8.8,13.5,1.8,7.7
2022-11-03,8.2,13.0,2.3,7.6
2022-11-04,9.3,14.1,2.2,7.5
2022-11-05,10.0,15.0,2.7,7.4
2022-11-06,7.5,12.3,2.2,7.3
2022-11-07,5.8,10.6,2.1,7.2
2022-11-08,5.8,10.5,1.9,7.1
2022-11-09,5.3,9.8,1.2,7.0
2022-11-10,8.5,13.0,1.1,6.9
2022-11-11,6.7,11.4,1.6,6.8
2022-11-12,5.0,9.5,1.2,6.7
2022-11-13,5.6,10.1,1.1,6.6
2022-11-14,6.9,11.4,1.3,6.5
2022-11-15,7.3,12.0,1.3,6.4
2022-11-16,4.9,9.3,0.6,6.3
2022-11-17,4.7,9.0,0.6,6.2
2022-11-18,2.8,7.2,0.9,6.1
2022-11-19,5.4,9.9,1.1,6.0
2022-11-20,5.9,10.5,1.2,5.9
2022-11-21,8.4,12.9,1.0,5.8
2022-11-22,5.9,10.2,0.6,5.7
2022-11-23,7.0,11.3,0.4,5.6
2022-11-24,7.7,12.1,0.9,5.5
2022-11-25,7.2,11.7,1.0,5.4
2022-11-26,5.1,9.4,0.9,5.3
2022-11-27,5.4,9.7,0.8,5.3
2022-11-28,5.1,9.4,0.9,5.2
2022-11-29,6.9,11.1,0.6,5.1
2022-11-30,5.8,10.0,0.5,5.0
2022-12-01,6.0,10.1,0.4,4.9
2022-12-02,7.9,12.2,0.5,4.9
2022-12-03,8.1,12.3,0.4,4.8
2022-12-04,8.1,12.3,0.4,4.7
2022-12-05,7.4,11.6,0.4,4.7
2022-12-06,8.1,12.2,0.2,4.6
2022-12-07,4.4,8.5,0.3,4.6
2022-12-08,4.8,9.0,0.3,4.5
2022-12-09,4.0,8.2,0.4,4.4
2022-12-10,3.3,7.4,0.2,4.4
2022-12-11,3.0,7.2,0.4,4.4
2022-12-12,2.3,6.4,0.2,4.3
2022-12-13,1.5,5.6,0.3,4.3
2022-12-14,1.3,5.4,0.2,4.2
2022-12-15,3.4,7.5,0.2,4.2
2022-12-16,2.9,7.0,0.2,4.2
2022-12-17,2.1,6.2,0.3,4.2
2022-12-18,3.7,7.8,0.2,4.1
2022-12-19,3.6,7.7,0.4,4.1
2022-12-20,3.0,7.1,0.2,4.1
2022-12-21,2.7,6.8,0.4,4.1
2022-12-22,5.5,9.6,0.2,4.1
2022-12-23,5.2,9.2,0.2,4.1
2022-12-24,4.2,8.3,0.5,4.1
2022-12-25,4.7,8.8,0.4,4.1
2022-12-26,4.4,8.6,0.4,4.2
2022-12-27,4.0,8.1,0.4,4.2
2022-12-28,3.2,7.3,0.4,4.2
2022-12-29,3.8,7.9,0.2,4.2
2022-12-30,3.6,7.6,0.2,4.3
2022-12-31,2.9,7.0,0.2,4.3
2023-01-01,5.6,9.7,0.4,4.4
2023-01-02,6.9,11.0,0.3,4.4
2023-01-03,6.2,10.3,0.6,4.4
2023-01-04,5.4,9.6,0.5,4.5
2023-01-05,4.7,8.8,0.3,4.6
2023-01-06,4.2,8.3,0.4,4.6
2023-01-07,4.0,8.2,0.5,4.7
2023-01-08,3.6,7.8,0.4,4.7
2023-01-09,5.1,9.4,0.6,4.8
2023-01-10,3.6,7.9,0.5,4.9
2023-01-11,5.6,9.9,0.8,4.9
2023-01-12,5.1,9.3,0.5,5.0
2023-01-13,5.7,9.9,0.5,5.1
2023-01-14,5.6,10.0,0.8,5.2
2023-01-15,3.1,7.3,0.5,5.3
2023-01-16,2.3,6.6,0.7,5.3
2023-01-17,3.3,7.7,0.8,5.4
2023-01-18,3.3,7.6,0.6,5.5
2023-01-19,2.4,6.8,1.1,5.6
2023-01-20,3.9,8.3,1.0,5.7
2023-01-21,4.4,8.8,0.7,5.8
2023-01-22,5.4,9.9,0.9,5.9
2023-01-23,3.2,7.5,0.7,6.0
2023-01-24,3.7,8.4,1.1,6.1
2023-01-25,3.7,8.3,1.0,6.2
2023-01-26,7.0,11.4,0.6,6.3
2023-01-27,7.5,12.0,0.9,6.4
2023-01-28,5.9,10.5,1.3,6.5
2023-01-29,4.8,9.2,0.9,6.6
2023-01-30,3.1,7.8,1.5,6.7
2023-01-31,2.1,7.0,1.8,6.8
2023-02-01,5.1,9.9,1.8,6.9
2023-02-02,2.9,7.7,1.9,7.0
2023-02-03,3.4,8.4,2.8,7.1
2023-02-04,3.3,8.2,2.1,7.2
2023-02-05,3.5,8.6,2.6,7.3
2023-02-06,5.7,10.7,2.6,7.4
2023-02-07,5.6,10.4,2.3,7.5
2023-02-08,4.7,9.6,2.1,7.6
2023-02-09,5.4,10.4,2.3,7.7
2023-02-10,5.2,10.0,1.9,7.8
2023-02-11,5.1,10.4,3.5,7.9
2023-02-12,4.2,9.0,2.1,8.0
2023-02-13,4.5,10.0,4.4,8.1
2023-02-14,2.7,7.5,2.6,8.2
2023-02-15,4.0,9.8,4.6,8.3
2023-02-16,4.4,10.1,4.8,8.4
2023-02-17,3.5,8.9,3.6,8.5
2023-02-18,6.1,11.4,3.8,8.7
2023-02-19,3.4,8.5,3.1,8.8
2023-02-20,4.0,9.2,3.4,8.9
2023-02-21,4.9,10.5,4.2,9.0
2023-02-22,5.6,11.5,4.6,9.1
2023-02-23,5.7,11.4,4.1,9.2
2023-02-24,3.1,8.7,4.1,9.3
2023-02-25,2.1,8.3,5.6,9.4
2023-02-26,2.3,8.3,5.2,9.5
2023-02-27,2.4,7.8,3.6,9.6
2023-02-28,3.8,10.6,8.3,9.7
2023-03-01,1.7,8.4,8.2,9.9
2023-03-02,2.8,8.8,6.3,10.0
2023-03-03,3.3,9.9,7.1,10.1
2023-03-04,5.3,10.9,4.0,10.2
2023-03-05,5.7,11.6,4.8,10.3
2023-03-06,5.7,12.0,5.1,10.4
2023-03-07,4.7,10.6,4.3,10.5
2023-03-08,4.1,10.0,4.2,10.6
2023-03-09,4.5,12.1,8.1,10.7
2023-03-10,4.2,11.3,6.1,10.8
2023-03-11,5.4,12.0,4.9,11.0
2023-03-12,6.0,12.8,4.2,11.1
2023-03-13,7.2,15.5,6.0,11.2
2023-03-14,5.4,12.5,5.1,11.3
2023-03-15,5.2,11.5,4.1,11.4
2023-03-16,4.1,11.0,3.9,11.5
2023-03-17,5.5,12.0,3.5,11.6
2023-03-18,5.9,12.1,3.7,11.7
2023-03-19,4.9,11.6,4.0,11.8
2023-03-20,6.2,14.0,6.0,11.9
2023-03-21,5.6,14.8,9.7,12.1
2023-03-22,4.0,13.0,10.5,12.2
2023-03-23,3.6,11.2,6.3,12.3
2023-03-24,3.9,10.9,5.4,12.4
2023-03-25,2.0,11.1,8.8,12.5
2023-03-26,2.5,10.2,6.8,12.6
2023-03-27,4.5,14.5,8.8,12.7
2023-03-28,5.7,15.4,9.8,12.8
2023-03-29,2.9,12.3,10.6,13.0
2023-03-30,3.4,11.1,6.3,13.1
2023-03-31,3.6,10.7,5.0,13.2
2023-04-01,4.3,11.4,5.2,13.3
2023-04-02,4.7,14.4,11.3,13.4
2023-04-03,2.2,13.0,14.8,13.5
2023-04-04,5.2,16.2,14.5,13.6
2023-04-05,4.8,15.8,15.9,13.7
2023-04-06,5.6,13.9,9.9,13.8
2023-04-07,6.2,14.4,12.1,14.0
2023-04-08,8.1,19.3,21.1,14.1
2023-04-09,-2.3,17.2,20.8,14.2
2023-04-10,5.6,16.7,19.8,14.3
2023-04-11,4.8,12.8,10.1,14.4
2023-04-12,3.4,14.6,18.1,14.5
2023-04-13,3.4,14.5,21.3,14.6
2023-04-14,4.8,16.2,22.2,14.7
2023-04-15,5.9,15.3,15.9,14.9
2023-04-16,3.2,13.0,16.6,15.0
2023-04-17,6.0,15.9,19.5,15.1
2023-04-18,6.4,15.3,17.1,15.2
2023-04-19,8.8,17.6,18.6,15.3
2023-04-20,10.2,22.5,29.2,15.4
2023-04-21,11.1,20.0,17.3,15.5
2023-04-22,7.5,19.2,25.0,15.7
2023-04-23,7.5,17.6,21.6,15.8
2023-04-24,7.7,16.1,14.9,15.9
2023-04-25,7.8,21.5,31.1,16.0
2023-04-26,6.9,20.5,30.6,16.1
2023-04-27,7.7,18.7,24.1,16.2
2023-04-28,6.2,16.0,20.0,16.3
2023-04-29,6.7,16.8,20.8,16.4
2023-04-30,7.2,19.4,29.6,16.6
2023-05-01,7.1,17.4,22.6,16.7
2023-05-02,9.5,23.7,33.0,16.8
2023-05-03,8.5,19.5,21.7,16.9
2023-05-04,8.4,22.8,35.6,17.0
2023-05-05,8.9,20.4,25.2,17.1
2023-05-06,8.1,20.5,27.3,17.2
2023-05-07,8.9,21.3,28.8,17.4
2023-05-08,9.0,19.3,19.5,17.5
2023-05-09,8.3,17.5,16.1,17.6
2023-05-10,7.0,19.3,25.6,17.7
2023-05-11,6.5,20.5,29.1,17.8
2023-05-12,5.5,18.3,22.8,17.9
2023-05-13,6.4,19.5,22.6,18.0
2023-05-14,7.3,20.4,22.1,18.1
2023-05-15,7.6,18.7,18.0,18.2
2023-05-16,9.9,22.9,23.1,18.4
2023-05-17,10.4,23.8,23.8,18.5
2023-05-18,7.9,20.5,21.2,18.6
2023-05-19,8.2,22.1,24.5,18.7
2023-05-20,9.4,24.0,20.0,18.8
2023-05-21,8.4,21.3,15.5,18.9
2023-05-22,8.9,25.3,21.4,19.0
2023-05-23,10.8,25.6,18.7,19.1
2023-05-24,9.3,21.0,15.4,19.2
2023-05-25,11.4,25.3,22.3,19.3
2023-05-26,10.0,21.0,16.4,19.4
2023-05-27,9.2,20.1,17.6,19.5
2023-05-28,10.9,22.7,19.4,19.6
2023-05-29,10.7,21.2,14.5,19.7
2023-05-30,8.9,25.6,35.0,19.8
2023-05-31,9.2,20.5,20.2,19.9
2023-06-01,7.4,18.6,19.8,20.0
2023-06-02,8.6,25.5,37.9,20.1
2023-06-03,8.6,26.1,45.4,20.2
2023-06-04,5.2,18.4,30.9,20.3
2023-06-05,5.8,22.4,39.9,20.4
2023-06-06,6.2,17.7,23.0,20.4
2023-06-07,7.1,20.0,27.4,20.5
2023-06-08,7.5,19.3,24.3,20.6
2023-06-09,10.4,20.9,17.8,20.7
2023-06-10,11.2,25.8,30.4,20.7
2023-06-11,10.1,23.0,28.4,20.8
2023-06-12,9.5,24.8,35.9,20.8
2023-06-13,8.6,26.8,42.2,20.9
2023-06-14,8.4,25.0,39.0,20.9
2023-06-15,8.3,20.8,24.1,21.0
2023-06-16,8.5,19.2,20.3,21.0
2023-06-17,7.4,18.8,22.7,21.1
2023-06-18,8.9,22.6,26.1,21.1
2023-06-19,7.5,19.9,21.9,21.1
2023-06-20,9.2,20.8,20.9,21.1
2023-06-21,8.2,24.1,31.7,21.1
2023-06-22,10.4,21.6,19.3,21.1
2023-06-23,10.7,24.5,26.6,21.1
2023-06-24,10.7,21.6,18.0,21.1
2023-06-25,8.7,25.5,31.8,21.1
2023-06-26,9.3,20.4,15.2,21.1
2023-06-27,9.5,26.7,27.5,21.1
2023-06-28,8.6,22.6,20.2,21.0
2023-06-29,10.6,28.3,26.4,21.0
2023-06-30,10.3,22.7,17.3,20.9
2023-07-01,10.9,23.1,18.0,20.9
2023-07-02,11.0,22.2,14.2,20.8
2023-07-03,11.1,23.0,16.1,20.8
2023-07-04,10.2,23.0,18.3,20.7
2023-07-05,12.2,24.7,17.3,20.7
2023-07-06,12.0,26.2,22.8,20.6
2023-07-07,12.0,22.4,14.3,20.5
2023-07-08,12.7,24.9,16.7,20.4
2023-07-09,11.8,26.3,22.1,20.4
2023-07-10,9.6,21.2,16.1,20.3
2023-07-11,10.8,21.8,15.6,20.2
2023-07-12,9.8,26.2,20.5,20.1
2023-07-13,10.9,27.3,21.7,20.0
2023-07-14,8.8,21.8,16.5,19.9
2023-07-15,10.2,27.6,22.3,19.8
2023-07-16,11.3,23.9,16.4,19.7
2023-07-17,8.9,23.6,18.9,19.6
2023-07-18,9.4,22.4,17.9,19.5
2023-07-19,10.8,21.7,15.0,19.4
2023-07-20,12.3,22.7,14.6,19.3
2023-07-21,10.9,21.9,15.8,19.2
2023-07-22,12.8,23.2,15.0,19.1
2023-07-23,9.7,24.2,25.5,19.0
2023-07-24,9.8,21.5,18.3,18.9
2023-07-25,12.0,24.9,20.9,18.8
2023-07-26,10.7,21.4,15.6,18.7
2023-07-27,10.9,27.2,33.3,18.6
2023-07-28,10.7,26.9,35.1,18.5
2023-07-29,10.4,26.5,32.5,18.4
2023-07-30,10.8,22.4,17.0,18.2
2023-07-31,11.7,23.6,16.1,18.1
2023-08-01,11.0,23.6,18.0,18.0
2023-08-02,10.9,23.6,19.1,17.9
2023-08-03,11.5,20.8,13.7,17.8
2023-08-04,12.3,24.1,22.8,17.7
2023-08-05,13.4,22.8,15.4,17.6
2023-08-06,13.7,24.3,17.7,17.5
2023-08-07,11.7,24.4,24.2,17.4
2023-08-08,12.3,25.4,25.4,17.2
2023-08-09,12.4,25.8,28.0,17.1
2023-08-10,11.7,22.6,19.8,17.0
2023-08-11,12.5,27.3,31.7,16.9
2023-08-12,13.9,26.6,26.0,16.8
2023-08-13,14.5,23.5,16.2,16.7
2023-08-14,11.5,23.9,27.0,16.6
2023-08-15,11.9,24.8,29.7,16.4
2023-08-16,10.9,22.5,24.1,16.3
2023-08-17,12.0,23.3,22.0,16.2
2023-08-18,9.7,22.8,24.5,16.1
2023-08-19,11.8,23.4,22.4,16.0
2023-08-20,10.1,22.2,24.6,15.9
2023-08-21,10.3,19.8,15.6,15.8
2023-08-22,10.2,20.4,17.2,15.7
2023-08-23,11.3,20.0,11.3,15.5
2023-08-24,9.1,20.4,17.7,15.4
2023-08-25,8.7,19.9,20.3,15.3
2023-08-26,7.8,15.8,10.6,15.2
2023-08-27,9.1,20.9,16.5,15.1
2023-08-28,7.1,17.6,17.1,15.0
2023-08-29,9.2,20.1,18.4,14.9
2023-08-30,9.8,18.8,12.1,14.7
2023-08-31,9.5,17.5,8.8,14.6
2023-09-01,11.8,20.4,10.8,14.5
2023-09-02,12.8,23.7,15.0,14.4
2023-09-03,10.7,19.9,11.0,14.3
2023-09-04,8.9,18.5,12.2,14.2
2023-09-05,6.3,16.3,12.3,14.1
2023-09-06,7.6,17.6,13.0,14.0
2023-09-07,8.2,16.5,8.4,13.8
2023-09-08,7.5,17.7,14.7,13.7
2023-09-09,9.6,16.9,7.1,13.6
2023-09-10,10.2,17.5,7.4,13.5
2023-09-11,11.7,21.4,11.7,13.4
2023-09-12,11.6,21.1,11.6,13.3
2023-09-13,12.4,21.0,9.1,13.2
2023-09-14,12.8,21.3,9.2,13.1
2023-09-15,13.5,21.0,8.3,13.0
2023-09-16,11.9,22.1,14.0,12.8
2023-09-17,11.6,19.8,10.4,12.7
2023-09-18,11.8,21.1,14.5,12.6
2023-09-19,11.0,18.5,9.9,12.5
2023-09-20,11.4,18.6,9.6,12.4
2023-09-21,10.4,18.6,12.3,12.3
2023-09-22,7.9,14.8,8.3,12.2
2023-09-23,8.3,15.0,8.4,12.1
2023-09-24,6.5,15.2,14.4,11.9
2023-09-25,6.2,14.4,12.2,11.8
2023-09-26,8.5,15.3,7.6,11.7
2023-09-27,7.8,14.0,6.0,11.6
2023-09-28,6.8,12.9,6.0,11.5
2023-09-29,7.7,14.5,7.8,11.4
2023-09-30,8.2,14.5,6.2,11.3
2023-10-01,8.9,16.9,10.6,11.2
2023-10-02,9.3,15.1,5.0,11.1
2023-10-03,6.5,12.6,5.2,11.0
2023-10-04,6.8,14.6,10.0,10.8
2023-10-05,5.9,12.3,6.0,10.7
2023-10-06,3.8,10.2,5.3,10.6
2023-10-07,8.5,15.4,6.6,10.5
2023-10-08,8.0,14.3,5.1,10.4
2023-10-09,7.4,13.0,3.9,10.3
2023-10-10,7.7,13.3,4.4,10.2
2023-10-11,7.3,14.4,9.0,10.1
2023-10-12,7.3,13.2,5.6,10.0
2023-10-13,8.0,13.7,5.5,9.9
2023-10-14,10.0,15.9,5.7,9.7
2023-10-15,8.3,14.8,6.9,9.6
2023-10-16,10.3,16.5,5.5,9.5
2023-10-17,7.3,13.3,4.9,9.4
2023-10-18,8.6,14.8,5.4,9.3
2023-10-19,8.9,14.7,4.7,9.2
2023-10-20,7.9,14.0,6.3,9.1
2023-10-21,5.6,10.7,3.2,9.0
2023-10-22,7.0,13.1,5.6,8.9
2023-10-23,7.5,12.9,3.6,8.8
2023-10-24,6.1,11.4,3.1,8.7
2023-10-25,3.3,8.5,2.8,8.5
2023-10-26,4.4,9.9,4.4,8.4
2023-10-27,6.3,11.5,3.2,8.3
2023-10-28,6.8,11.7,2.4,8.2
2023-10-29,6.4,12.1,3.9,8.1
2023-10-30,6.4,11.6,2.7,8.0
2023-10-31,9.0,14.6,3.9,7.9
2023-11-01,8.8,13.8,2.6,7.8
2023-11-02,8.8,13.5,1.7,7.7
2023-11-03,8.8,13.6,2.0,7.6
2023-11-04,6.7,11.5,1.9,7.5
2023-11-05,7.3,12.3,2.2,7.4
2023-11-06,5.3,10.1,1.9,7.3
2023-11-07,3.9,8.7,2.1,7.2
2023-11-08,4.0,8.7,1.9,7.1
2023-11-09,3.2,7.7,1.3,7.0
2023-11-10,6.6,11.1,1.3,6.9
2023-11-11,4.7,9.4,1.7,6.8
2023-11-12,3.3,7.8,1.1,6.7
2023-11-13,3.6,8.1,1.0,6.6
2023-11-14,5.2,9.7,1.3,6.5
2023-11-15,6.5,11.2,1.6,6.4
2023-11-16,4.2,8.6,0.8,6.3
2023-11-17,4.3,8.6,0.8,6.2
2023-11-18,1.7,6.1,1.1,6.1
2023-11-19,3.3,7.8,1.1,6.0
2023-11-20,3.7,8.3,1.3,5.9
2023-11-21,5.6,10.1,1.2,5.8
2023-11-22,2.4,6.7,0.8,5.7
2023-11-23,3.7,8.0,0.5,5.6
2023-11-24,4.4,8.8,0.8,5.5
2023-11-25,3.4,7.9,0.9,5.4
2023-11-26,1.7,6.0,0.7,5.3
2023-11-27,2.1,6.4,0.5,5.3
2023-11-28,3.4,7.7,0.7,5.2
2023-11-29,4.4,8.6,0.4,5.1
2023-11-30,3.2,7.4,0.4,5.0
2023-12-01,3.6,7.7,0.4,4.9
2023-12-02,3.8,8.1,0.7,4.9
2023-12-03,5.1,9.3,0.5,4.8
2023-12-04,4.7,8.9,0.6,4.7
2023-12-05,4.9,9.1,0.4,4.7
2023-12-06,6.5,10.6,0.3,4.6
2023-12-07,3.9,8.0,0.4,4.6
2023-12-08,5.5,9.7,0.4,4.5
2023-12-09,5.4,9.6,0.5,4.4
2023-12-10,5.4,9.5,0.3,4.4
2023-12-11,4.8,9.0,0.6,4.4
2023-12-12,4.4,8.5,0.2,4.3
2023-12-13,5.4,9.5,0.4,4.3
2023-12-14,5.9,10.0,0.4,4.2
2023-12-15,7.0,11.1,0.4,4.2
2023-12-16,6.5,10.6,0.2,4.2
2023-12-17,5.1,9.2,0.3,4.2
2023-12-18,6.1,10.2,0.2,4.1
2023-12-19,5.7,9.8,0.4,4.1
2023-12-20,4.4,8.5,0.2,4.1
2023-12-21,4.7,8.8,0.4,4.1
2023-12-22,7.4,11.5,0.2,4.1
2023-12-23,6.9,10.9,0.2,4.1
2023-12-24,5.1,9.2,0.4,4.1
2023-12-25,5.3,9.4,0.3,4.1
2023-12-26,5.5,9.7,0.3,4.2
2023-12-27,5.8,9.9,0.3,4.2
2023-12-28,5.2,9.3,0.4,4.2
2023-12-29,5.0,9.1,0.2,4.2
2023-12-30,5.1,9.1,0.2,4.3
2023-12-31,3.1,7.2,0.2,4.3
2024-01-01,5.8,9.9,0.3,4.4
2024-01-02,5.9,10.0,0.2,4.4
2024-01-03,5.1,9.2,0.4,4.4
2024-01-04,5.2,9.4,0.4,4.5
2024-01-05,4.0,8.1,0.3,4.6
2024-01-06,4.5,8.6,0.3,4.6
2024-01-07,4.3,8.5,0.4,4.7
2024-01-08,4.4,8.6,0.4,4.7
2024-01-09,5.7,10.0,0.6,4.8
2024-01-10,4.6,8.9,0.5,4.9
2024-01-11,6.6,10.9,0.8,4.9
2024-01-12,6.7,10.9,0.6,5.0
2024-01-13,6.1,10.3,0.5,5.1
2024-01-14,6.7,11.1,0.9,5.2
2024-01-15,4.0,8.2,0.5,5.3
2024-01-16,2.5,6.8,0.8,5.3
2024-01-17,3.2,7.6,0.9,5.4
2024-01-18,2.8,7.1,0.6,5.5
2024-01-19,2.2,6.6,1.0,5.6
2024-01-20,3.7,8.1,0.9,5.7
2024-01-21,2.7,7.1,0.6,5.8
2024-01-22,5.4,9.9,1.0,5.9
2024-01-23,3.9,8.2,0.7,6.0
2024-01-24,2.2,6.9,1.1,6.1
2024-01-25,1.4,6.0,1.3,6.2
2024-01-26,5.3,9.7,0.8,6.3
2024-01-27,4.9,9.4,1.2,6.4
2024-01-28,4.1,8.7,1.2,6.5
2024-01-29,2.8,7.2,1.0,6.6
2024-01-30,1.7,6.4,1.6,6.7
2024-01-31,2.9,7.8,2.0,6.8
2024-02-01,4.7,9.5,2.0,6.9
2024-02-02,3.1,7.9,2.0,7.0
2024-02-03,5.1,10.1,2.8,7.1
2024-02-04,4.9,9.8,2.3,7.2
2024-02-05,5.0,10.1,2.7,7.3
2024-02-06,7.6,12.6,2.6,7.4
2024-02-07,6.8,11.6,2.1,7.5
2024-02-08,5.5,10.4,2.4,7.6
2024-02-09,4.6,9.6,2.7,7.7
2024-02-10,4.4,9.2,2.4,7.8
2024-02-11,5.4,10.7,3.9,7.9
2024-02-12,5.2,10.0,2.3,8.0
2024-02-13,6.1,11.6,4.5,8.1
2024-02-14,5.1,9.9,2.8,8.2
2024-02-15,6.5,12.3,4.9,8.3
2024-02-16,6.6,12.3,4.8,8.4
2024-02-17,5.4,10.8,3.7,8.5
2024-02-18,7.8,13.1,3.5,8.7
2024-02-19,4.9,10.0,3.5,8.8
2024-02-20,5.5,10.7,4.1,8.9
2024-02-21,5.9,11.5,6.0,9.0
2024-02-22,6.5,12.4,6.8,9.1
2024-02-23,5.9,11.6,6.2,9.2
2024-02-24,2.9,8.5,5.6,9.3
2024-02-25,2.4,8.6,7.4,9.4
2024-02-26,1.8,7.8,6.5,9.5
2024-02-27,1.8,7.2,4.0,9.6
2024-02-28,3.5,10.3,8.6,9.7
2024-02-29,3.8,10.6,8.7,9.7
2024-03-01,1.5,8.2,8.2,9.9
2024-03-02,1.9,7.9,6.5,10.0
2024-03-03,2.1,8.7,7.9,10.1
2024-03-04,2.4,8.0,4.9,10.2
2024-03-05,2.7,8.6,5.6,10.3
2024-03-06,3.4,9.7,7.5,10.4
2024-03-07,3.0,8.9,6.2,10.5
2024-03-08,2.0,7.9,5.9,10.6
2024-03-09,2.0,9.6,11.4,10.7
2024-03-10,2.6,9.7,9.8,10.8
2024-03-11,2.8,9.4,7.7,11.0
2024-03-12,3.6,10.4,8.0,11.1
2024-03-13,3.8,12.1,12.6,11.2
2024-03-14,3.4,10.5,10.6,11.3
2024-03-15,4.0,10.3,8.1,11.4
2024-03-16,4.1,11.0,11.0,11.5
2024-03-17,6.1,12.6,9.3,11.6
2024-03-18,5.8,12.0,7.8,11.7
2024-03-19,5.2,11.9,7.9,11.8
2024-03-20,6.4,14.2,11.3,11.9
2024-03-21,5.8,15.0,15.3,12.1
2024-03-22,5.1,14.1,13.4,12.2
2024-03-23,4.1,11.7,8.3,12.3
2024-03-24,5.3,12.3,7.1,12.4
2024-03-25,4.4,13.5,10.9,12.5
2024-03-26,6.1,13.8,8.8,12.6
2024-03-27,8.4,18.4,14.5,12.7
2024-03-28,8.9,18.6,12.9,12.8
2024-03-29,6.3,15.7,12.2,13.0
2024-03-30,5.6,13.3,9.4,13.1
2024-03-31,6.5,13.6,7.8,13.2
2024-04-01,7.0,14.1,7.8,13.3
2024-04-02,7.8,17.5,12.5,13.4
2024-04-03,4.6,15.4,13.6,13.5
2024-04-04,6.1,17.1,14.1,13.6
2024-04-05,6.1,17.1,16.0,13.7
2024-04-06,7.3,15.6,9.4,13.8
2024-04-07,7.6,15.8,9.2,14.0
2024-04-08,9.3,20.5,14.9,14.1
2024-04-09,-2.1,17.4,14.6,14.2
2024-04-10,7.3,18.4,16.3,14.3
2024-04-11,6.3,14.3,7.8,14.4
2024-04-12,4.7,15.9,15.4,14.5
2024-04-13,5.5,16.6,18.0,14.6
2024-04-14,5.9,17.3,19.1,14.7
2024-04-15,6.5,15.9,13.6,14.9
2024-04-16,3.7,13.5,15.4,15.0
2024-04-17,6.5,16.4,13.7,15.1
2024-04-18,6.0,14.9,11.5,15.2
2024-04-19,8.5,17.3,10.6,15.3
2024-04-20,9.8,22.1,17.7,15.4
2024-04-21,11.1,20.0,10.5,15.5
2024-04-22,7.5,19.2,17.2,15.7
2024-04-23,6.8,16.9,15.2,15.8
2024-04-24,6.1,14.5,12.5,15.9
2024-04-25,5.2,18.9,25.2,16.0
2024-04-26,4.3,17.9,22.7,16.1
2024-04-27,6.0,17.0,15.3,16.2
2024-04-28,4.1,13.9,12.7,16.3
2024-04-29,4.7,14.8,12.8,16.4
2024-04-30,6.2,18.4,16.0,16.6
2024-05-01,6.0,16.3,12.3,16.7
2024-05-02,6.1,20.3,20.6,16.8
2024-05-03,4.9,15.9,13.4,16.9
2024-05-04,5.9,20.3,21.6,17.0
2024-05-05,6.7,18.2,15.2,17.1
2024-05-06,6.4,18.8,17.0,17.2
2024-05-07,8.3,20.7,21.2,17.4
2024-05-08,7.6,17.9,16.3,17.5
2024-05-09,7.5,16.7,14.8,17.6
2024-05-10,7.2,19.5,20.9,17.7
2024-05-11,7.0,21.0,25.2,17.8
2024-05-12,6.9,19.7,21.9,17.9
2024-05-13,7.6,20.7,21.2,18.0
2024-05-14,7.3,20.4,23.9,18.1
2024-05-15,6.8,17.9,17.6,18.2
2024-05-16,9.5,22.5,20.4,18.4
2024-05-17,9.3,22.7,22.0,18.5
2024-05-18,6.3,18.9,19.8,18.6
2024-05-19,5.1,19.0,22.4,18.7
2024-05-20,6.2,20.8,23.9,18.8
2024-05-21,5.8,18.7,21.1,18.9
2024-05-22,6.9,23.3,26.9,19.0
2024-05-23,9.5,24.3,26.8,19.1
2024-05-24,7.5,19.2,18.7,19.2
2024-05-25,10.1,24.0,22.6,19.3
2024-05-26,9.4,20.4,15.8,19.4
2024-05-27,9.1,20.0,16.7,19.5
2024-05-28,10.1,21.9,16.8,19.6
2024-05-29,9.0,19.5,14.0,19.7
2024-05-30,7.0,23.7,29.2,19.8
2024-05-31,8.6,19.9,17.7,19.9
2024-06-01,8.3,19.5,14.9,20.0
2024-06-02,9.7,26.6,23.8,20.1
2024-06-03,10.4,27.9,25.3,20.2
2024-06-04,7.3,20.5,18.7,20.3
2024-06-05,9.3,25.9,29.8,20.4
2024-06-06,9.5,21.0,19.0,20.4
2024-06-07,10.0,22.9,24.5,20.5
2024-06-08,9.8,21.6,19.0,20.6
2024-06-09,12.0,22.5,15.3,20.7
2024-06-10,11.7,26.3,27.3,20.7
2024-06-11,11.0,23.9,23.9,20.8
2024-06-12,11.2,26.5,27.3,20.8
2024-06-13,12.0,30.2,32.4,20.9
2024-06-14,12.2,28.8,31.3,20.9
2024-06-15,11.9,24.4,18.0,21.0
2024-06-16,11.7,22.4,15.3,21.0
2024-06-17,10.5,21.9,16.3,21.1
2024-06-18,12.5,26.2,21.6,21.1
2024-06-19,10.7,23.1,17.3,21.1
2024-06-20,12.3,23.9,17.6,21.1
2024-06-21,10.0,25.9,28.8,21.1
2024-06-22,12.1,23.3,16.0,21.1
2024-06-23,13.2,27.0,19.2,21.1
2024-06-24,14.7,25.6,16.1,21.1
2024-06-25,14.1,30.9,23.2,21.1
2024-06-26,13.9,25.0,11.9,21.1
2024-06-27,13.5,30.7,26.7,21.1
2024-06-28,12.7,26.7,23.6,21.0
2024-06-29,13.1,30.8,30.2,21.0
2024-06-30,13.4,25.8,19.9,20.9
2024-07-01,14.6,26.8,18.1,20.9
2024-07-02,13.6,24.8,17.1,20.8
2024-07-03,12.7,24.6,19.7,20.8
2024-07-04,11.2,24.0,21.5,20.7
2024-07-05,14.1,26.6,20.6,20.7
2024-07-06,13.9,28.1,22.9,20.6
2024-07-07,14.6,25.0,16.3,20.5
2024-07-08,16.0,28.2,18.6,20.4
2024-07-09,15.4,29.9,27.1,20.4
2024-07-10,11.6,23.2,19.4,20.3
2024-07-11,11.6,22.6,16.9,20.2
2024-07-12,10.0,26.4,26.6,20.1
2024-07-13,11.3,27.7,27.0,20.0
2024-07-14,8.5,21.5,18.0,19.9
2024-07-15,8.7,26.1,24.4,19.8
2024-07-16,10.2,22.8,15.8,19.7
2024-07-17,9.1,23.8,17.5,19.6
2024-07-18,9.0,22.0,14.6,19.5
2024-07-19,9.6,20.5,11.2,19.4
2024-07-20,9.5,19.9,10.8,19.3
2024-07-21,9.9,20.9,11.3,19.2
2024-07-22,10.6,21.0,11.2,19.1
2024-07-23,8.2,22.7,20.7,19.0
2024-07-24,9.5,21.2,18.0,18.9
2024-07-25,10.9,23.8,17.9,18.8
2024-07-26,11.0,21.7,14.9,18.7
2024-07-27,12.2,28.5,27.7,18.6
2024-07-28,11.3,27.5,27.9,18.5
2024-07-29,10.3,26.4,29.9,18.4
2024-07-30,10.2,21.8,17.7,18.2
2024-07-31,10.8,22.7,17.4,18.1
2024-08-01,10.6,23.2,17.8,18.0
2024-08-02,12.2,24.9,20.4,17.9
2024-08-03,12.7,22.0,12.8,17.8
2024-08-04,13.3,25.1,18.2,17.7
2024-08-05,13.0,22.4,12.2,17.6
2024-08-06,12.4,23.0,14.2,17.5
2024-08-07,10.5,23.2,15.9,17.4
2024-08-08,9.8,22.9,15.9,17.2
2024-08-09,10.7,24.1,18.6,17.1
2024-08-10,11.5,22.4,13.8,17.0
2024-08-11,13.1,27.9,22.0,16.9
2024-08-12,14.4,27.1,20.8,16.8
2024-08-13,15.1,24.1,12.6,16.7
2024-08-14,12.3,24.7,19.9,16.6
2024-08-15,13.1,26.0,20.9,16.4
2024-08-16,13.3,24.9,16.2,16.3
2024-08-17,14.6,25.9,18.3,16.2
2024-08-18,12.1,25.2,23.1,16.1
2024-08-19,14.5,26.1,19.9,16.0
2024-08-20,12.7,24.8,20.5,15.9
2024-08-21,13.5,23.0,13.4,15.8
2024-08-22,13.2,23.4,14.9,15.7
2024-08-23,13.1,21.8,13.0,15.5
2024-08-24,11.2,22.5,19.9,15.4
2024-08-25,10.8,22.0,21.3,15.3
2024-08-26,9.7,17.7,13.3,15.2
2024-08-27,11.2,23.0,26.2,15.1
2024-08-28,9.4,19.9,19.4,15.0
2024-08-29,11.5,22.4,20.9,14.9
2024-08-30,12.5,21.5,15.7,14.7
2024-08-31,12.3,20.3,12.5,14.6
2024-09-01,14.1,22.7,12.1,14.5
2024-09-02,15.3,26.2,16.1,14.4
2024-09-03,13.0,22.2,11.5,14.3
2024-09-04,11.4,21.0,11.1,14.2
2024-09-05,9.4,19.4,12.3,14.1
2024-09-06,10.8,20.8,13.0,14.0
2024-09-07,10.8,19.1,9.6,13.8
2024-09-08,11.0,21.2,13.6,13.7
2024-09-09,12.3,19.6,5.8,13.6
2024-09-10,11.9,19.2,7.6,13.5
2024-09-11,13.6,23.3,12.6,13.4
2024-09-12,13.3,22.8,13.7,13.3
2024-09-13,14.8,23.4,10.4,13.2
2024-09-14,15.1,23.6,10.9,13.1
2024-09-15,15.9,23.4,8.8,13.0
2024-09-16,13.9,24.1,16.1,12.8
2024-09-17,14.0,22.2,12.1,12.7
2024-09-18,15.8,25.1,15.4,12.6
2024-09-19,14.5,22.0,11.0,12.5
2024-09-20,15.1,22.3,8.6,12.4
2024-09-21,13.2,21.4,11.5,12.3
2024-09-22,9.7,16.6,8.6,12.2
2024-09-23,10.6,17.3,8.8,12.1
2024-09-24,8.4,17.1,14.4,11.9
2024-09-25,9.6,17.8,12.4,11.8
2024-09-26,11.6,18.4,8.3,11.7
2024-09-27,11.2,17.4,6.5,11.6
2024-09-28,9.7,15.8,4.9,11.5
2024-09-29,9.4,16.2,5.8,11.4
2024-09-30,9.6,15.9,4.3,11.3
2024-10-01,10.2,18.2,7.8,11.2
2024-10-02,10.6,16.4,4.2,11.1
2024-10-03,8.6,14.7,5.3,11.0
2024-10-04,8.2,16.0,10.5,10.8
2024-10-05,5.6,12.0,6.2,10.7
2024-10-06,3.8,10.2,6.7,10.6
2024-10-07,7.7,14.6,7.2,10.5
2024-10-08,6.6,12.9,4.9,10.4
2024-10-09,6.4,12.0,4.0,10.3
2024-10-10,6.2,11.8,3.6,10.2
2024-10-11,4.7,11.8,6.7,10.1
2024-10-12,4.7,10.6,3.7,10.0
2024-10-13,5.7,11.4,3.4,9.9
2024-10-14,7.1,13.0,4.1,9.7
2024-10-15,6.7,13.2,5.1,9.6
2024-10-16,8.7,14.9,4.2,9.5
2024-10-17,6.3,12.3,3.4,9.4
2024-10-18,7.8,14.0,3.9,9.3
2024-10-19,8.5,14.3,3.9,9.2
2024-10-20,6.7,12.8,5.3,9.1
2024-10-21,5.4,10.5,2.6,9.0
2024-10-22,5.7,11.8,5.3,8.9
2024-10-23,7.1,12.5,3.4,8.8
2024-10-24,6.6,11.9,2.9,8.7
2024-10-25,3.3,8.5,2.4,8.5
2024-10-26,3.5,9.0,2.6,8.4
2024-10-27,6.8,12.0,2.4,8.3
2024-10-28,6.9,11.8,1.9,8.2
2024-10-29,7.1,12.8,3.3,8.1
2024-10-30,7.4,12.6,2.8,8.0
2024-10-31,9.2,14.8,3.2,7.9
2024-11-01,8.9,13.9,2.2,7.8
2024-11-02,8.1,12.8,1.7,7.7
2024-11-03,8.0,12.8,1.9,7.6
2024-11-04,7.6,12.4,1.5,7.5
2024-11-05,8.2,13.2,2.2,7.4
2024-11-06,6.8,11.6,1.9,7.3
2024-11-07,5.5,10.3,2.0,7.2
2024-11-08,4.8,9.5,1.8,7.1
2024-11-09,4.0,8.5,1.2,7.0
2024-11-10,8.0,12.5,1.1,6.9
2024-11-11,5.9,10.6,1.6,6.8
2024-11-12,4.7,9.2,1.1,6.7
2024-11-13,5.4,9.9,1.2,6.6
2024-11-14,6.6,11.1,1.3,6.5
2024-11-15,7.1,11.8,1.8,6.4
2024-11-16,4.3,8.7,0.9,6.3
2024-11-17,4.9,9.2,0.8,6.2
2024-11-18,2.3,6.7,1.1,6.1
2024-11-19,3.9,8.4,1.3,6.0
2024-11-20,3.7,8.3,1.4,5.9
2024-11-21,4.9,9.4,1.2,5.8
2024-11-22,2.5,6.8,0.9,5.7
2024-11-23,3.8,8.1,0.7,5.6
2024-11-24,5.0,9.4,1.3,5.5
2024-11-25,5.3,9.8,1.5,5.4
2024-11-26,3.5,7.8,1.2,5.3
2024-11-27,3.4,7.7,0.9,5.3
2024-11-28,3.9,8.2,1.0,5.2
2024-11-29,6.6,10.8,0.5,5.1
2024-11-30,5.9,10.1,0.6,5.0
2024-12-01,6.3,10.4,0.5,4.9
2024-12-02,7.9,12.2,0.7,4.9
2024-12-03,9.3,13.5,0.5,4.8
2024-12-04,9.0,13.2,0.7,4.7
2024-12-05,7.7,11.9,0.5,4.7
2024-12-06,7.3,11.4,0.4,4.6
2024-12-07,3.5,7.6,0.6,4.6
2024-12-08,4.6,8.8,0.5,4.5
2024-12-09,4.2,8.4,0.7,4.4
2024-12-10,4.0,8.1,0.5,4.4
2024-12-11,3.9,8.1,0.7,4.4
2024-12-12,3.0,7.1,0.3,4.3
2024-12-13,3.3,7.4,0.4,4.3
2024-12-14,2.4,6.5,0.4,4.2
2024-12-15,3.8,7.9,0.4,4.2
2024-12-16,4.1,8.2,0.3,4.2
2024-12-17,2.2,6.3,0.4,4.2
2024-12-18,3.0,7.1,0.3,4.1
2024-12-19,3.5,7.6,0.6,4.1
2024-12-20,2.9,7.0,0.3,4.1
2024-12-21,2.5,6.6,0.6,4.1
2024-12-22,4.9,9.0,0.3,4.1
2024-12-23,4.1,8.1,0.3,4.1
2024-12-24,2.7,6.8,0.5,4.1
2024-12-25,3.5,7.6,0.4,4.1
2024-12-26,3.2,7.4,0.4,4.2
2024-12-27,4.0,8.1,0.4,4.2
2024-12-28,4.4,8.5,0.4,4.2
2024-12-29,4.7,8.8,0.3,4.2
2024-12-30,4.6,8.6,0.2,4.3
2024-12-31,3.1,7.2,0.2,4.3
2025-01-01,5.8,9.9,0.3,4.4
2025-01-02,6.3,10.4,0.2,4.4
2025-01-03,3.6,7.7,0.5,4.4
2025-01-04,4.2,8.4,0.4,4.5
2025-01-05,3.4,7.5,0.3,4.6
2025-01-06,3.2,7.3,0.3,4.6
2025-01-07,2.6,6.8,0.4,4.7
2025-01-08,1.8,6.0,0.4,4.7
2025-01-09,3.8,8.1,0.6,4.8
2025-01-10,4.1,8.4,0.6,4.9
2025-01-11,5.2,9.5,0.9,4.9
2025-01-12,5.0,9.2,0.6,5.0
2025-01-13,4.5,8.7,0.6,5.1
2025-01-14,4.3,8.7,1.1,5.2
2025-01-15,2.0,6.2,0.8,5.3
2025-01-16,1.4,5.7,1.1,5.3
2025-01-17,2.2,6.6,1.2,5.4
2025-01-18,1.9,6.2,0.9,5.5
2025-01-19,0.7,5.1,1.4,5.6
2025-01-20,1.4,5.8,1.4,5.7
2025-01-21,1.0,5.4,1.2,5.8
2025-01-22,2.3,6.8,1.7,5.9
2025-01-23,0.5,4.8,1.2,6.0
2025-01-24,0.3,5.0,2.0,6.1
2025-01-25,0.0,4.6,1.8,6.2
2025-01-26,2.5,6.9,1.2,6.3
2025-01-27,2.0,6.5,1.7,6.4
2025-01-28,1.1,5.7,1.8,6.5
2025-01-29,1.1,5.5,1.3,6.6
2025-01-30,0.4,5.1,2.2,6.7
2025-01-31,0.8,5.7,2.8,6.8
2025-02-01,3.3,8.1,2.4,6.9
2025-02-02,1.2,6.0,2.5,7.0
2025-02-03,2.3,7.3,3.2,7.1
2025-02-04,2.4,7.3,2.6,7.2
2025-02-05,1.8,6.9,3.1,7.3
2025-02-06,4.0,9.0,2.9,7.4
2025-02-07,4.0,8.8,2.2,7.5
2025-02-08,3.6,8.5,2.6,7.6
2025-02-09,3.6,8.6,2.8,7.7
2025-02-10,4.2,9.0,2.1,7.8
2025-02-11,3.1,8.4,3.9,7.9
2025-02-12,3.9,8.7,2.2,8.0
2025-02-13,4.9,10.4,4.5,8.1
2025-02-14,2.8,7.6,2.4,8.2
2025-02-15,3.1,8.9,4.9,8.3
2025-02-16,3.8,9.5,5.4,8.4
2025-02-17,2.4,7.8,3.9,8.5
2025-02-18,3.9,9.2,3.9,8.7
2025-02-19,1.6,6.7,3.2,8.8
2025-02-20,2.3,7.5,3.2,8.9
2025-02-21,2.5,8.1,5.0,9.0
2025-02-22,2.5,8.4,5.1,9.1
2025-02-23,3.2,8.9,4.6,9.2
2025-02-24,0.2,5.8,4.6,9.3
2025-02-25,0.5,6.7,6.4,9.4
2025-02-26,0.1,6.1,6.3,9.5
2025-02-27,-0.5,4.9,4.1,9.6
2025-02-28,1.4,8.2,7.7,9.7
2025-03-01,0.2,6.9,7.7,9.9
2025-03-02,1.5,7.5,6.0,10.0
2025-03-03,3.7,10.3,6.7,10.1
2025-03-04,4.6,10.2,3.9,10.2
2025-03-05,5.1,11.0,4.8,10.3
2025-03-06,4.6,10.9,6.2,10.4
2025-03-07,5.3,11.2,5.3,10.5
2025-03-08,4.4,10.3,5.4,10.6
2025-03-09,4.9,12.5,9.4,10.7
2025-03-10,5.0,12.1,7.9,10.8
2025-03-11,4.9,11.5,6.7,11.0
2025-03-12,6.7,13.5,7.2,11.1
2025-03-13,7.3,15.6,11.2,11.2
2025-03-14,6.0,13.1,9.2,11.3
2025-03-15,5.4,11.7,6.9,11.4
2025-03-16,4.8,11.7,9.4,11.5
2025-03-17,6.3,12.8,8.1,11.6
2025-03-18,6.8,13.0,7.3,11.7
2025-03-19,4.9,11.6,8.3,11.8
2025-03-20,6.5,14.3,12.3,11.9
2025-03-21,5.5,14.7,18.7,12.1
2025-03-22,5.1,14.1,17.2,12.2
2025-03-23,3.9,11.5,11.4,12.3
2025-03-24,5.2,12.2,10.2,12.4
2025-03-25,4.6,13.7,15.5,12.5
2025-03-26,4.4,12.1,9.7,12.6
2025-03-27,5.8,15.8,14.9,12.7
2025-03-28,5.6,15.3,12.2,12.8
2025-03-29,3.6,13.0,11.1,13.0
2025-03-30,3.1,10.8,8.6,13.1
2025-03-31,3.1,10.2,6.7,13.2
2025-04-01,4.2,11.3,6.1,13.3
2025-04-02,5.2,14.9,10.1,13.4
2025-04-03,2.7,13.5,11.7,13.5
2025-04-04,4.5,15.5,12.0,13.6
2025-04-05,4.9,15.9,11.4,13.7
2025-04-06,5.8,14.1,7.6,13.8
2025-04-07,5.9,14.1,7.3,14.0
2025-04-08,7.4,18.6,12.5,14.1
2025-04-09,-2.7,16.8,11.7,14.2
2025-04-10,5.3,16.4,12.9,14.3
2025-04-11,3.7,11.7,7.0,14.4
2025-04-12,2.1,13.3,14.6,14.5
2025-04-13,2.9,14.0,15.0,14.6
2025-04-14,4.1,15.5,15.1,14.7
2025-04-15,6.6,16.0,12.3,14.9
2025-04-16,3.5,13.3,14.1,15.0
2025-04-17,5.5,15.4,13.5,15.1
2025-04-18,4.8,13.7,12.5,15.2
2025-04-19,7.6,16.4,12.1,15.3
2025-04-20,9.2,21.5,23.0,15.4
2025-04-21,9.7,18.6,15.1,15.5
2025-04-22,5.6,17.3,24.3,15.7
2025-04-23,4.9,15.0,21.1,15.8
2025-04-24,5.3,13.7,14.2,15.9
2025-04-25,5.0,18.7,25.8,16.0
2025-04-26,4.5,18.1,26.5,16.1
2025-04-27,7.9,18.9,17.5,16.2
2025-04-28,7.2,17.0,15.8,16.3
2025-04-29,7.8,17.9,16.0,16.4
2025-04-30,9.0,21.2,19.9,16.6
2025-05-01,8.7,19.0,14.0,16.7
2025-05-02,8.9,23.1,23.1,16.8
2025-05-03,7.0,18.0,14.1,16.9
2025-05-04,7.9,22.3,22.1,17.0
2025-05-05,9.6,21.1,16.8,17.1
2025-05-06,9.7,22.1,18.6,17.2
2025-05-07,11.6,24.0,17.2,17.4
2025-05-08,11.7,22.0,14.0,17.5
2025-05-09,12.6,21.8,11.1,17.6
2025-05-10,12.6,24.9,17.7,17.7
2025-05-11,11.3,25.3,18.4,17.8
2025-05-12,11.5,24.3,15.7,17.9
2025-05-13,12.2,25.3,17.1,18.0
2025-05-14,12.2,25.3,17.9,18.1
2025-05-15,11.5,22.6,13.7,18.2
2025-05-16,13.5,26.5,18.4,18.4
2025-05-17,12.8,26.2,21.2,18.5
2025-05-18,8.9,21.5,17.5,18.6
2025-05-19,8.4,22.3,21.0,18.7
2025-05-20,10.2,24.8,24.8,18.8
2025-05-21,8.9,21.8,19.2,18.9
2025-05-22,9.3,25.7,26.9,19.0
2025-05-23,12.1,26.9,22.6,19.1
2025-05-24,9.7,21.4,15.2,19.2
2025-05-25,12.1,26.0,18.4,19.3
2025-05-26,10.9,21.9,14.2,19.4
2025-05-27,10.4,21.3,12.8,19.5
2025-05-28,11.0,22.8,16.1,19.6
2025-05-29,9.7,20.2,13.3,19.7
2025-05-30,7.4,24.1,23.8,19.8
2025-05-31,7.2,18.5,11.9,19.9
2025-06-01,6.0,17.2,15.0,20.0
2025-06-02,8.4,25.3,26.1,20.1
2025-06-03,9.0,26.5,27.9,20.2
2025-06-04,6.2,19.4,15.9,20.3
2025-06-05,7.7,24.3,19.7,20.4
2025-06-06,7.0,18.5,12.1,20.4
2025-06-07,6.5,19.4,10.7,20.5
2025-06-08,6.7,18.5,12.3,20.6
2025-06-09,9.5,20.0,9.2,20.7
2025-06-10,9.2,23.8,17.4,20.7
2025-06-11,9.3,22.2,11.4,20.8
2025-06-12,9.4,24.7,14.1,20.8
2025-06-13,9.5,27.7,14.4,20.9
2025-06-14,9.7,26.3,17.4,20.9
2025-06-15,9.3,21.8,13.3,21.0
2025-06-16,10.5,21.2,11.1,21.0
2025-06-17,9.7,21.1,12.4,21.1
2025-06-18,12.2,25.9,17.5,21.1
2025-06-19,11.0,23.4,18.2,21.1
2025-06-20,12.6,24.2,18.3,21.1
2025-06-21,11.2,27.1,28.2,21.1
2025-06-22,13.0,24.2,15.7,21.1
2025-06-23,12.4,26.2,21.5,21.1
2025-06-24,13.2,24.1,15.9,21.1
2025-06-25,12.7,29.5,28.1,21.1
2025-06-26,12.0,23.1,15.2,21.1
2025-06-27,11.1,28.3,27.4,21.1
2025-06-28,10.9,24.9,22.1,21.0
2025-06-29,12.5,30.2,29.7,21.0
2025-06-30,13.7,26.1,18.4,20.9
2025-07-01,15.1,27.3,18.0,20.9
2025-07-02,14.6,25.8,16.8,20.8
2025-07-03,15.5,27.4,15.8,20.8
2025-07-04,14.5,27.3,15.7,20.7
2025-07-05,15.2,27.7,15.2,20.7
2025-07-06,15.3,29.5,15.3,20.6
2025-07-07,15.3,25.7,12.4,20.5
2025-07-08,17.0,29.2,15.6,20.4
2025-07-09,16.5,31.0,20.6,20.4
2025-07-10,12.8,24.4,14.1,20.3
2025-07-11,13.9,24.9,12.3,20.2
2025-07-12,12.6,29.0,21.3,20.1
2025-07-13,12.6,29.0,21.6,20.0
2025-07-14,11.9,24.9,14.4,19.9
2025-07-15,12.3,29.7,25.5,19.8
2025-07-16,13.7,26.3,16.6,19.7
2025-07-17,12.5,27.2,21.8,19.6
2025-07-18,12.5,25.5,17.0,19.5
2025-07-19,12.8,23.7,11.0,19.4
2025-07-20,12.9,23.3,10.4,19.3
2025-07-21,11.7,22.7,9.8,19.2
2025-07-22,12.9,23.3,7.2,19.1
2025-07-23,11.2,25.7,10.7,19.0
2025-07-24,12.1,23.8,7.5,18.9
2025-07-25,13.7,26.6,10.8,18.8
2025-07-26,13.1,23.8,8.4,18.7
2025-07-27,12.4,28.7,17.6,18.6
2025-07-28,11.3,27.5,15.0,18.5
2025-07-29,10.6,26.7,16.7,18.4
2025-07-30,11.2,22.8,11.6,18.2
2025-07-31,11.9,23.8,14.5,18.1
2025-08-01,10.9,23.5,15.9,18.0
2025-08-02,11.1,23.8,16.0,17.9
2025-08-03,11.2,20.5,10.2,17.8
2025-08-04,11.5,23.3,15.6,17.7
2025-08-05,12.9,22.3,10.7,17.6
2025-08-06,13.0,23.6,12.1,17.5
2025-08-07,10.5,23.2,19.3,17.4
2025-08-08,10.4,23.5,22.3,17.2
2025-08-09,10.4,23.8,18.5,17.1
2025-08-10,9.6,20.5,13.5,17.0
2025-08-11,9.7,24.5,23.0,16.9
2025-08-12,11.4,24.1,17.4,16.8
2025-08-13,12.6,21.6,10.8,16.7
2025-08-14,9.9,22.3,17.2,16.6
2025-08-15,10.6,23.5,17.7,16.4
2025-08-16,9.8,21.4,13.3,16.3
2025-08-17,11.1,22.4,15.1,16.2
2025-08-18,8.9,22.0,17.9,16.1
2025-08-19,9.9,21.5,14.9,16.0
2025-08-20,9.3,21.4,15.9,15.9
2025-08-21,10.5,20.0,12.2,15.8
2025-08-22,10.1,20.3,12.9,15.7
2025-08-23,11.2,19.9,9.8,15.5
2025-08-24,9.2,20.5,15.3,15.4
2025-08-25,9.1,20.3,16.7,15.3
2025-08-26,7.8,15.8,9.6,15.2
2025-08-27,8.6,20.4,14.3,15.1
2025-08-28,8.1,18.6,12.0,15.0
2025-08-29,9.5,20.4,15.6,14.9
2025-08-30,10.4,19.4,11.4,14.7
2025-08-31,11.4,19.4,10.1,14.6
2025-09-01,12.5,21.1,11.3,14.5
2025-09-02,14.0,24.9,18.6,14.4
2025-09-03,13.7,22.9,13.8,14.3
2025-09-04,13.0,22.6,13.8,14.2
2025-09-05,10.8,20.8,15.6,14.1
2025-09-06,11.6,21.6,16.1,14.0
2025-09-07,11.7,20.0,11.6,13.8
2025-09-08,12.3,22.5,17.2,13.7
2025-09-09,14.1,21.4,7.9,13.6
2025-09-10,13.1,20.4,8.7,13.5
2025-09-11,13.4,23.1,14.1,13.4
2025-09-12,12.1,21.6,14.8,13.3
2025-09-13,12.0,20.6,11.8,13.2
2025-09-14,13.1,21.6,11.6,13.1
2025-09-15,12.8,20.3,9.7,13.0
2025-09-16,12.1,22.3,18.0,12.8
2025-09-17,11.6,19.8,12.8,12.7
2025-09-18,11.9,21.2,15.4,12.6
2025-09-19,10.2,17.7,10.0,12.5
2025-09-20,9.8,17.0,9.8,12.4
2025-09-21,9.4,17.6,12.2,12.3
2025-09-22,6.4,13.3,7.1,12.2
2025-09-23,6.1,12.8,6.4,12.1
2025-09-24,3.5,12.2,10.3,11.9
2025-09-25,4.4,12.6,8.8,11.8
2025-09-26,5.9,12.7,5.3,11.7
2025-09-27,4.4,10.6,4.5,11.6
2025-09-28,3.5,9.6,4.8,11.5
2025-09-29,3.7,10.5,6.1,11.4
2025-09-30,4.2,10.5,5.8,11.3
2025-10-01,6.0,14.0,10.3,11.2
2025-10-02,5.5,11.3,5.1,11.1
2025-10-03,4.6,10.7,4.7,11.0
2025-10-04,5.0,12.8,10.1,10.8
2025-10-05,2.7,9.1,6.3,10.7
2025-10-06,1.9,8.3,6.8,10.6
2025-10-07,6.1,13.0,8.0,10.5
2025-10-08,5.7,12.0,6.8,10.4
2025-10-09,6.5,12.1,5.0,10.3
2025-10-10,6.8,12.4,4.9,10.2
2025-10-11,6.2,13.3,7.7,10.1
2025-10-12,6.8,12.7,4.3,10.0
2025-10-13,8.0,13.7,3.5,9.9
2025-10-14,9.9,15.8,3.7,9.7
2025-10-15,8.8,15.3,5.8,9.6
2025-10-16,10.2,16.4,4.6,9.5
2025-10-17,7.9,13.9,4.2,9.4
2025-10-18,9.5,15.7,3.8,9.3
2025-10-19,9.6,15.4,3.0,9.2
2025-10-20,8.0,14.1,3.2,9.1
2025-10-21,7.5,12.6,2.0,9.0
2025-10-22,8.5,14.6,4.3,8.9
2025-10-23,9.4,14.8,2.8,8.8
2025-10-24,9.1,14.4,2.4,8.7
2025-10-25,6.2,11.4,1.7,8.5
2025-10-26,6.9,12.4,2.9,8.4
2025-10-27,9.3,14.5,2.1,8.3
2025-10-28,9.4,14.3,1.8,8.2
2025-10-29,9.2,14.9,3.3,8.1
2025-10-30,9.1,14.3,2.7,8.0
2025-10-31,10.8,16.4,3.5,7.9
2025-11-01,10.5,15.5,2.6,7.8
2025-11-02,10.0,14.7,1.5,7.7
2025-11-03,9.1,13.9,1.6,7.6
2025-11-04,8.7,13.5,1.4,7.5
2025-11-05,9.4,14.4,1.4,7.4
2025-11-06,7.1,11.9,1.3,7.3
2025-11-07,5.1,9.9,1.6,7.2
2025-11-08,5.0,9.7,1.3,7.1
2025-11-09,4.5,9.0,0.9,7.0
2025-11-10,7.1,11.6,0.9,6.9
2025-11-11,5.1,9.8,1.1,6.8
2025-11-12,4.8,9.3,0.9,6.7
2025-11-13,5.8,10.3,1.1,6.6
2025-11-14,7.6,12.1,1.3,6.5
2025-11-15,8.5,13.2,1.8,6.4
2025-11-16,6.8,11.2,0.7,6.3
2025-11-17,7.3,11.6,0.7,6.2
2025-11-18,4.5,8.9,1.1,6.1
2025-11-19,5.9,10.4,1.3,6.0
2025-11-20,5.3,9.9,1.6,5.9
2025-11-21,6.9,11.4,1.4,5.8
2025-11-22,3.2,7.5,0.9,5.7
2025-11-23,3.8,8.1,0.7,5.6
2025-11-24,4.4,8.8,1.1,5.5
2025-11-25,3.9,8.4,1.1,5.4
2025-11-26,2.4,6.7,0.9,5.3
2025-11-27,1.6,5.9,0.8,5.3
2025-11-28,1.3,5.6,0.8,5.2
2025-11-29,4.0,8.2,0.5,5.1
2025-11-30,3.0,7.2,0.5,5.0
2025-12-01,2.8,6.9,0.4,4.9
2025-12-02,4.2,8.5,0.6,4.9
2025-12-03,4.4,8.6,0.4,4.8
2025-12-04,4.4,8.6,0.6,4.7
2025-12-05,4.1,8.3,0.4,4.7
2025-12-06,5.7,9.8,0.3,4.6
2025-12-07,2.9,7.0,0.4,4.6
2025-12-08,3.3,7.5,0.4,4.5
2025-12-09,3.8,8.0,0.5,4.4
2025-12-10,4.2,8.3,0.3,4.4
2025-12-11,4.5,8.7,0.5,4.4
2025-12-12,2.5,6.6,0.2,4.3
2025-12-13,2.4,6.5,0.3,4.3
2025-12-14,1.6,5.7,0.3,4.2
2025-12-15,2.7,6.8,0.3,4.2
2025-12-16,2.6,6.7,0.2,4.2
2025-12-17,2.2,6.3,0.3,4.2
2025-12-18,3.4,7.5,0.2,4.1
2025-12-19,2.9,7.0,0.4,4.1
2025-12-20,2.2,6.3,0.2,4.1
2025-12-21,2.0,6.1,0.4,4.1
2025-12-22,4.4,8.5,0.2,4.1
2025-12-23,5.1,9.1,0.2,4.1
2025-12-24,3.8,7.9,0.4,4.1
2025-12-25,4.1,8.2,0.3,4.1
2025-12-26,4.5,8.7,0.3,4.2
2025-12-27,4.9,9.0,0.3,4.2
2025-12-28,4.6,8.7,0.3,4.2
2025-12-29,4.7,8.8,0.2,4.2
2025-12-30,3.0,7.0,0.2,4.3
2025-12-31,0.7,4.8,0.2,4.3
2026-01-01,3.8,7.9,0.3,4.4
2026-01-02,4.8,8.9,0.2,4.4
2026-01-03,3.2,7.3,0.4,4.4
2026-01-04,3.2,7.4,0.4,4.5
2026-01-05,3.4,7.5,0.3,4.6
2026-01-06,3.7,7.8,0.3,4.6
2026-01-07,3.9,8.1,0.4,4.7
2026-01-08,3.4,7.6,0.4,4.7
2026-01-09,4.2,8.5,0.6,4.8
2026-01-10,3.4,7.7,0.5,4.9
2026-01-11,5.3,9.6,0.6,4.9
2026-01-12,6.0,10.2,0.3,5.0
2026-01-13,5.3,9.5,0.4,5.1
2026-01-14,5.9,10.3,0.7,5.2
2026-01-15,3.6,7.8,0.4,5.3
2026-01-16,3.0,7.3,0.6,5.3
2026-01-17,2.4,6.8,0.8,5.4
2026-01-18,1.6,5.9,0.6,5.5
2026-01-19,1.0,5.4,1.1,5.6
2026-01-20,1.8,6.2,1.1,5.7
2026-01-21,1.4,5.8,0.9,5.8
2026-01-22,3.2,7.7,1.4,5.9
2026-01-23,0.6,4.9,1.1,6.0
2026-01-24,-0.2,4.5,1.5,6.1
2026-01-25,-1.0,3.6,1.5,6.2
2026-01-26,1.0,5.4,1.0,6.3
2026-01-27,1.4,5.9,1.4,6.4
2026-01-28,0.3,4.9,1.5,6.5
2026-01-29,0.0,4.4,1.0,6.6
2026-01-30,-1.5,3.2,1.7,6.7
2026-01-31,-2.3,2.6,2.1,6.8
2026-02-01,0.1,4.9,2.1,6.9
2026-02-02,-2.4,2.4,2.0,7.0
2026-02-03,-0.7,4.3,2.7,7.1
2026-02-04,-1.1,3.8,2.3,7.2
2026-02-05,-1.0,4.1,2.7,7.3
2026-02-06,1.6,6.6,2.8,7.4
2026-02-07,1.3,6.1,2.1,7.5
2026-02-08,1.6,6.5,2.4,7.6
2026-02-09,1.5,6.5,2.6,7.7
2026-02-10,1.2,6.0,2.1,7.8
2026-02-11,1.7,7.0,3.2,7.9
2026-02-12,1.6,6.4,1.9,8.0
2026-02-13,3.1,8.6,3.6,8.1
2026-02-14,1.5,6.3,2.1,8.2
2026-02-15,1.4,7.2,3.8,8.3
2026-02-16,2.0,7.7,4.1,8.4
2026-02-17,2.0,7.4,3.2,8.5
2026-02-18,4.2,9.5,3.1,8.7
2026-02-19,2.0,7.1,3.0,8.8
2026-02-20,2.3,7.5,3.0,8.9
2026-02-21,4.1,9.7,4.1,9.0
2026-02-22,3.8,9.7,4.2,9.1
2026-02-23,4.4,10.1,3.8,9.2
2026-02-24,0.8,6.4,3.1,9.3
2026-02-25,0.7,6.9,4.0,9.4
2026-02-26,0.6,6.6,4.0,9.5
2026-02-27,1.2,6.6,3.1,9.6
2026-02-28,2.0,8.8,6.2,9.7
2026-03-01,0.0,6.7,6.6,9.9
2026-03-02,-0.1,5.9,5.3,10.0
2026-03-03,0.2,6.8,7.0,10.1
2026-03-04,2.2,7.8,3.8,10.2
2026-03-05,2.8,8.7,4.1,10.3
2026-03-06,2.1,8.4,5.5,10.4
2026-03-07,1.9,7.8,5.1,10.5
2026-03-08,2.2,8.1,5.6,10.6
2026-03-09,2.3,9.9,11.0,10.7
2026-03-10,3.1,10.2,9.1,10.8
2026-03-11,4.4,11.0,7.4,11.0
2026-03-12,5.4,12.2,7.7,11.1
2026-03-13,5.7,14.0,13.0,11.2
2026-03-14,5.4,12.5,8.3,11.3
2026-03-15,5.2,11.5,5.9,11.4
2026-03-16,4.3,11.2,8.0,11.5
2026-03-17,7.2,13.7,7.0,11.6
2026-03-18,7.7,13.9,6.8,11.7
2026-03-19,6.2,12.9,7.4,11.8
2026-03-20,6.8,14.6,11.4,11.9
2026-03-21,6.4,15.6,15.2,12.1
2026-03-22,5.3,14.3,14.6,12.2
2026-03-23,4.2,11.8,11.6,12.3
2026-03-24,4.5,11.5,9.0,12.4
2026-03-25,4.1,13.2,14.9,12.5
2026-03-26,4.9,12.6,11.0,12.6
2026-03-27,7.1,17.1,14.9,12.7
2026-03-28,7.4,17.1,15.4,12.8
2026-03-29,5.5,14.9,13.7,13.0
2026-03-30,4.4,12.1,9.6,13.1
2026-03-31,6.0,13.1,8.0,13.2
2026-04-01,6.3,13.4,7.8,13.3
2026-04-02,7.2,16.9,13.6,13.4
2026-04-03,4.7,15.5,15.1,13.5
2026-04-04,6.0,17.0,14.2,13.6
2026-04-05,6.3,17.3,15.3,13.7
2026-04-06,7.1,15.4,9.0,13.8
2026-04-07,8.0,16.2,9.1,14.0
2026-04-08,9.1,20.3,12.3,14.1
2026-04-09,-2.5,17.0,13.4,14.2
2026-04-10,6.2,17.3,12.6,14.3
2026-04-11,4.0,12.0,7.8,14.4
2026-04-12,1.9,13.1,14.7,14.5
2026-04-13,2.3,13.4,14.1,14.6
2026-04-14,2.8,14.2,15.4,14.7
2026-04-15,3.6,13.0,10.7,14.9
2026-04-16,1.2,11.0,12.9,15.0
2026-04-17,3.8,13.7,13.4,15.1
2026-04-18,3.9,12.8,8.8,15.2
2026-04-19,5.2,14.0,8.5,15.3
2026-04-20,6.8,19.1,16.5,15.4
2026-04-21,7.5,16.4,10.7,15.5
2026-04-22,4.6,16.3,16.3,15.7
2026-04-23,4.6,14.7,14.9,15.8
2026-04-24,5.5,13.9,10.8,15.9
2026-04-25,4.1,17.8,22.3,16.0
2026-04-26,3.6,17.2,22.7,16.1
2026-04-27,5.9,16.9,16.4,16.2
2026-04-28,4.1,13.9,14.3,16.3
2026-04-29,5.0,15.1,14.9,16.4
2026-04-30,6.4,18.6,21.0,16.6
2026-05-01,5.9,16.2,16.7,16.7
2026-05-02,7.1,21.3,25.5,16.8
2026-05-03,5.8,16.8,16.2,16.9
2026-05-04,6.2,20.6,20.5,17.0
2026-05-05,7.8,19.3,18.7,17.1
2026-05-06,6.9,19.3,23.0,17.2
2026-05-07,8.9,21.3,22.1,17.4
2026-05-08,9.3,19.6,16.0,17.5
2026-05-09,8.2,17.4,14.0,17.6
2026-05-10,7.3,19.6,21.7,17.7
2026-05-11,7.0,21.0,27.9,17.8
2026-05-12,7.0,19.8,24.5,17.9
2026-05-13,7.7,20.8,23.7,18.0
2026-05-14,8.0,21.1,22.8,18.1
2026-05-15,8.2,19.3,19.0,18.2
2026-05-16,11.0,24.0,20.3,18.4
2026-05-17,10.4,23.8,20.9,18.5
2026-05-18,7.4,20.0,19.1,18.6
2026-05-19,6.6,20.5,22.2,18.7
2026-05-20,8.7,23.3,24.3,18.8
2026-05-21,8.0,20.9,19.4,18.9
2026-05-22,8.4,24.8,26.9,19.0
2026-05-23,11.2,26.0,21.1,19.1
2026-05-24,9.2,20.9,13.9,19.2
2026-05-25,10.7,24.6,19.8,19.3
2026-05-26,9.6,20.6,14.6,19.4
2026-05-27,10.2,21.1,16.5,19.5
2026-05-28,10.5,22.3,19.2,19.6
2026-05-29,9.4,19.9,15.9,19.7
2026-05-30,7.2,23.9,32.8,19.8
2026-05-31,7.7,19.0,19.8,19.9
2026-06-01,7.8,19.0,18.3,20.0
2026-06-02,9.6,26.5,32.1,20.1
2026-06-03,10.5,28.0,32.8,20.2
2026-06-04,8.5,21.7,26.7,20.3
2026-06-05,11.1,27.7,40.6,20.4
2026-06-06,10.7,22.2,23.6,20.4
2026-06-07,11.2,24.1,27.6,20.5
2026-06-08,10.0,21.8,22.4,20.6
2026-06-09,12.8,23.3,19.3,20.7
2026-06-10,11.9,26.5,35.9,20.7
2026-06-11,11.3,24.2,27.4,20.8
2026-06-12,11.7,27.0,37.3,20.8
2026-06-13,11.6,29.8,47.2,20.9
2026-06-14,11.4,28.0,42.9,20.9
2026-06-15,10.9,23.4,29.7,21.0
2026-06-16,10.8,21.5,22.2,21.0
2026-06-17,10.4,21.8,24.8,21.1
2026-06-18,12.2,25.9,28.9,21.1
2026-06-19,11.0,23.4,26.8,21.1
2026-06-20,12.7,24.3,21.6,21.1
2026-06-21,11.9,27.8,34.1,21.1
2026-06-22,14.2,25.4,19.8,21.1
2026-06-23,14.2,28.0,29.8,21.1
2026-06-24,14.4,25.3,19.9,21.1
2026-06-25,12.5,29.3,38.6,21.1
2026-06-26,12.0,23.1,21.8,21.1
2026-06-27,11.0,28.2,43.5,21.1
2026-06-28,10.5,24.5,30.8,21.0
2026-06-29,12.3,30.0,42.1,21.0
2026-06-30,13.0,25.4,24.0,20.9
2026-07-01,14.6,26.8,23.1,20.9
2026-07-02,14.0,25.2,20.1,20.8
2026-07-03,13.7,25.6,19.9,20.8
2026-07-04,13.3,26.1,19.3,20.7
2026-07-05,15.4,27.9,16.1,20.7
2026-07-06,14.3,28.5,21.9,20.6
2026-07-07,13.9,24.3,14.0,20.5
2026-07-08,15.1,27.3,20.1,20.4
2026-07-09,15.3,29.8,27.5,20.4
2026-07-10,12.4,24.0,21.6,20.3
2026-07-11,13.4,24.4,17.3,20.2
2026-07-12,12.6,29.0,28.6,20.1
2026-07-13,14.9,31.3,31.8,20.0
2026-07-14,12.7,25.7,26.2,19.9
2026-07-15,12.5,29.9,39.6,19.8
2026-07-16,13.0,25.6,24.3,19.7
2026-07-17,11.6,26.3,27.2,19.6
2026-07-18,12.1,25.1,24.4,19.5
2026-07-19,13.6,24.5,19.9,19.4
2026-07-20,13.8,24.2,19.2,19.3
2026-07-21,12.6,23.6,20.0,19.2
2026-07-22,14.8,25.2,16.7,19.1
2026-07-23,12.3,26.8,29.0,19.0
2026-07-24,12.7,24.4,19.2,18.9
2026-07-25,13.5,26.4,20.9,18.8
2026-07-26,11.9,22.6,15.1,18.7
2026-07-27,12.7,29.0,26.4,18.6
2026-07-28,12.1,28.3,25.2,18.5
2026-07-29,11.9,28.0,26.8,18.4
2026-07-30,12.3,23.9,16.6,18.2
2026-07-31,12.4,24.3,19.3,18.1
2026-08-01,11.4,24.0,18.3,18.0
2026-08-02,12.1,24.8,19.9,17.9
2026-08-03,12.2,21.5,11.7,17.8
2026-08-04,13.4,25.2,19.3,17.7
2026-08-05,14.5,23.9,13.4,17.6
2026-08-06,14.6,25.2,18.4,17.5
2026-08-07,12.1,24.8,25.4,17.4
2026-08-08,10.9,24.0,25.1,17.2
2026-08-09,12.3,25.7,25.8,17.1
2026-08-10,10.8,21.7,19.8,17.0
2026-08-11,12.5,27.3,32.1,16.9
2026-08-12,13.5,26.2,25.0,16.8
2026-08-13,14.1,23.1,14.5,16.7
2026-08-14,11.4,23.8,23.6,16.6
2026-08-15,12.1,25.0,26.6,16.4
2026-08-16,11.6,23.2,24.1,16.3
2026-08-17,11.8,23.1,26.4,16.2
2026-08-18,9.4,22.5,30.8,16.1
2026-08-19,11.4,23.0,26.6,16.0
2026-08-20,10.4,22.5,25.0,15.9
2026-08-21,11.0,20.5,15.5,15.8
2026-08-22,11.6,21.8,16.4,15.7
2026-08-23,11.0,19.7,11.9,15.5
2026-08-24,9.7,21.0,16.8,15.4
2026-08-25,9.7,20.9,14.3,15.3
2026-08-26,8.7,16.7,8.9,15.2
2026-08-27,9.2,21.0,16.0,15.1
2026-08-28,7.9,18.4,14.7,15.0
2026-08-29,10.7,21.6,16.4,14.9
2026-08-30,11.7,20.7,11.6,14.7
2026-08-31,11.3,19.3,9.4,14.6
2026-09-01,12.7,21.3,11.6,14.5
2026-09-02,12.8,23.7,20.3,14.4
2026-09-03,12.3,21.5,14.8,14.3
2026-09-04,11.8,21.4,17.3,14.2
2026-09-05,10.0,20.0,17.0,14.1
2026-09-06,11.1,21.1,16.8,14.0
2026-09-07,11.0,19.3,10.8,13.8
2026-09-08,10.0,20.2,15.6,13.7
2026-09-09,11.3,18.6,8.7,13.6
2026-09-10,10.2,17.5,9.3,13.5
2026-09-11,11.2,20.9,16.0,13.4
2026-09-12,10.4,19.9,16.8,13.3
2026-09-13,11.7,20.3,13.6,13.2
2026-09-14,13.0,21.5,11.9,13.1
2026-09-15,13.7,21.2,9.5,13.0
2026-09-16,12.8,23.0,15.7,12.8
2026-09-17,12.0,20.2,11.1,12.7
2026-09-18,12.8,22.1,12.9,12.6
2026-09-19,12.1,19.6,8.3,12.5
2026-09-20,11.6,18.8,7.6,12.4
2026-09-21,11.5,19.7,11.4,12.3
2026-09-22,8.2,15.1,7.2,12.2
2026-09-23,8.2,14.9,7.2,12.1
2026-09-24,7.0,15.7,12.3,11.9
2026-09-25,7.7,15.9,12.1,11.8
2026-09-26,9.7,16.5,7.6,11.7
2026-09-27,9.0,15.2,6.3,11.6
2026-09-28,7.8,13.9,5.9,11.5
2026-09-29,8.0,14.8,8.1,11.4
2026-09-30,8.7,15.0,7.2,11.3
2026-10-01,9.5,17.5,11.0,11.2
2026-10-02,10.4,16.2,5.4,11.1
2026-10-03,7.3,13.4,6.5,11.0
2026-10-04,7.1,14.9,11.1,10.8
2026-10-05,5.3,11.7,6.1,10.7
2026-10-06,2.7,9.1,7.1,10.6
2026-10-07,6.7,13.6,8.1,10.5
2026-10-08,7.0,13.3,6.7,10.4
2026-10-09,7.9,13.5,4.9,10.3
2026-10-10,9.5,15.1,5.1,10.2
2026-10-11,8.4,15.5,10.4,10.1
2026-10-12,9.1,15.0,5.6,10.0
2026-10-13,10.7,16.4,5.7,9.9
2026-10-14,11.8,17.7,5.9,9.7
2026-10-15,10.6,17.1,7.4,9.6
2026-10-16,11.4,17.6,6.8,9.5
2026-10-17,9.0,15.0,6.3,9.4
2026-10-18,11.0,17.2,6.8,9.3
2026-10-19,10.3,16.1,6.0,9.2
2026-10-20,9.5,15.6,7.1,9.1
2026-10-21,8.3,13.4,3.3,9.0
2026-10-22,9.4,15.5,5.8,8.9
2026-10-23,10.9,16.3,3.2,8.8
2026-10-24,10.5,15.8,2.7,8.7
2026-10-25,6.5,11.7,2.7,8.5
2026-10-26,6.7,12.2,3.8,8.4
2026-10-27,7.9,13.1,2.9,8.3
2026-10-28,8.1,13.0,2.4,8.2
2026-10-29,8.9,14.6,4.0,8.1
2026-10-30,8.4,13.6,2.9,8.0
2026-10-31,9.5,15.1,3.6,7.9
2026-11-01,9.7,14.7,2.4,7.8
2026-11-02,9.9,14.6,1.6,7.7
2026-11-03,9.3,14.1,2.0,7.6
2026-11-04,9.1,13.9,1.8,7.5
2026-11-05,10.0,15.0,2.5,7.4
2026-11-06,7.8,12.6,2.1,7.3
2026-11-07,6.0,10.8,2.2,7.2
2026-11-08,5.5,10.2,2.0,7.1
2026-11-09,4.8,9.3,1.4,7.0
2026-11-10,8.2,12.7,1.5,6.9
2026-11-11,6.0,10.7,2.2,6.8
2026-11-12,5.4,9.9,1.4,6.7
2026-11-13,5.2,9.7,1.5,6.6
2026-11-14,6.7,11.2,1.7,6.5
2026-11-15,6.5,11.2,2.1,6.4
2026-11-16,4.7,9.1,1.0,6.3
2026-11-17,4.3,8.6,0.9,6.2
2026-11-18,2.0,6.4,1.2,6.1
2026-11-19,3.9,8.4,1.2,6.0
2026-11-20,4.9,9.5,1.2,5.9
2026-11-21,7.6,12.1,1.1,5.8
2026-11-22,4.3,8.6,0.7,5.7
2026-11-23,5.5,9.8,0.6,5.6
2026-11-24,6.1,10.5,1.1,5.5
2026-11-25,5.9,10.4,1.1,5.4
2026-11-26,4.3,8.6,0.9,5.3
2026-11-27,4.1,8.4,0.6,5.3
2026-11-28,3.8,8.1,0.8,5.2
2026-11-29,5.6,9.8,0.5,5.1
2026-11-30,4.3,8.5,0.5,5.0
2026-12-01,4.8,8.9,0.4,4.9
2026-12-02,5.7,10.0,0.5,4.9
2026-12-03,6.5,10.7,0.4,4.8
2026-12-04,7.4,11.6,0.5,4.7
2026-12-05,5.4,9.6,0.4,4.7
2026-12-06,6.1,10.2,0.3,4.6
2026-12-07,2.0,6.1,0.4,4.6
2026-12-08,2.4,6.6,0.4,4.5
2026-12-09,1.5,5.7,0.5,4.4
2026-12-10,2.9,7.0,0.3,4.4
2026-12-11,2.4,6.6,0.5,4.4
2026-12-12,2.1,6.2,0.2,4.3
2026-12-13,2.0,6.1,0.2,4.3
2026-12-14,2.2,6.3,0.3,4.2
2026-12-15,4.5,8.6,0.3,4.2
2026-12-16,4.5,8.6,0.2,4.2
2026-12-17,3.4,7.5,0.3,4.2
2026-12-18,4.6,8.7,0.2,4.1
2026-12-19,4.7,8.8,0.4,4.1
2026-12-20,4.1,8.2,0.2,4.1
2026-12-21,3.8,7.9,0.5,4.1
2026-12-22,5.8,9.9,0.2,4.1
2026-12-23,6.9,10.9,0.2,4.1
2026-12-24,5.2,9.3,0.4,4.1
2026-12-25,5.4,9.5,0.3,4.1
2026-12-26,6.0,10.2,0.3,4.2
2026-12-27,5.7,9.8,0.3,4.2
2026-12-28,4.6,8.7,0.2,4.2
2026-12-29,4.7,8.8,0.1,4.2
2026-12-30,4.6,8.6,0.2,4.3
2026-12-31,2.1,6.2,0.2,4.3
