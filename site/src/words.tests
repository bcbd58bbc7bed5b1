expect number(-7) == "−7" and number(0) == "0"
expect average_gain(73, 4) == "+18.25" and average_gain(-1, 2) == "−0.5"
expect average_gain(0, 4) == "0" and average_gain(12, 1) == "+12"
expect whole_gain(23) == "+23" and whole_gain(0) == "0" and whole_gain(-13) == "−13"
expect from_quarters(199) == "49.75" and from_quarters(-1) == "−0.25" and from_quarters(0) == "0"

expect forecast(2).ends_with("after rounds 3 and 6.")
expect forecast(3).ends_with("once more, after round 6.") and forecast(5) == forecast(3)
expect forecast(6).starts_with("The moon's course is settled.")

expect verdict([:moth], :ship) == "Moth cast the finest ship."
expect verdict([:you, :vesper], :ship) == "You and Vesper share the applause."
expect verdict(Puppeteer.all, :ship) == "All three of you share the applause."
