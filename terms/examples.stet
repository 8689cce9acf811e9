part of times

// A wrong definition could make a claim about it empty, so these are proved too.

claim time_at("4:05", 0) == 245, time_at("(75:00)", 1) == 4500, time_at("1:02:03.5", 0) == 3723
claim time_at("1:02:03", 2) is none, time_at("14:05", 1) is none
claim time_at("16:9", 0) is none, time_at("1:60", 0) is none, time_at("1000:00", 0) is none
claim time_end("1:02:03,500", 0) == 11, time_end("1:02:03,50", 0) == 7, time_end("2:03,500", 0) == 4

claim is_in_sentence("Skip to 1:30 for the soup.", 8)
claim is_in_sentence("At 0:00, we chop.", 3)
claim is_in_sentence("See (1:30) to learn", 5)
claim is_in_sentence("в 1:30 я", 3)
claim is_in_sentence("See 1:30 www.a for more", 4), not is_in_sentence("Soup 1:30 www.a", 5)
claim is_in_sentence("See 1:30 www.a for more at www.b", 4)
claim is_in_sentence("See 1:30 www.a for (more) soup", 4)
claim is_in_sentence("See 1:30 www.a (or) not", 4), not is_in_sentence("Soup 1:30 www.a (hot)", 5)
claim not is_in_sentence("1:30 Soup", 0), not is_in_sentence("Soup 1:30", 5)
