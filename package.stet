stet 55 sha384:26ddffcae810c9e652173bd82c143449b901fbec22662ef3d37be99e9c436ea6b13803723d2f2c6d0cbd96cded67af8a

// All that this program may access. If its code needs more, stet check says what to add.
limits src/main.stet
  may run nothing
  // A copy of the game could be surveyed for free, so the code that draws it can't call these. These
  // lines stop direct calls, and the claims of view.show stop every other route.
  only src/app, src/puzzle may use src/inquiry.Inquiry.survey, src/inquiry.Inquiry.file_report
  only src/turn may use src/app.App.carry_out
  // Nor can it make an inquiry of its own, to compare with the real one.
  only src/puzzle may use src/inquiry.Inquiry.new
