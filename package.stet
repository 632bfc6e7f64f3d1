stet 55 sha384:26ddffcae810c9e652173bd82c143449b901fbec22662ef3d37be99e9c436ea6b13803723d2f2c6d0cbd96cded67af8a

// All that this program may access. If its code needs more, stet check says what to add.
limits src/main.stet
  may read $1
  may edit $--svg, $--csv
  // The plain simulation is the judge of the SIMD one, so it mustn't borrow that one's code.
  only src/main may use src/labeling.make_chart
  only src/passes may use src/labeling.chart_of
  only src/labeling may use src/survey.label_all
  only src/survey may use src/batch.Batch.run_pass
  only src/batch may use src/tooth.bite
