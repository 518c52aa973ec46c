expect paper_for([rust_brown]) == cream
expect paper_for([colors.rgb(255, 255, 240)]) == charcoal
expect paper_for([colors.rgb(255, 255, 240), colors.rgb(230, 230, 250)]) == charcoal
expect paper_for([colors.rgb(255, 255, 240), rust_brown]) == cream
