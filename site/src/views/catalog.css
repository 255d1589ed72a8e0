/* A due day with a year may need a second line. */
.with-year { height: auto; white-space: normal; text-wrap: balance }
