Twenty members plus 5 guests attended.

Ann reported that K2XYZ is working well on minus 600, tone 88.
