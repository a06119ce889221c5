{
  "deps/extra/data_table/data_table.Say.table_search: Search": "खोजें",
  "deps/extra/data_table/data_table.Say.table_filter: Filter by {column}": "{column} से छाँटें",
  "deps/extra/data_table/data_table.Say.table_filter_in_use: Filter by {column} ({count, number})": "{column} से छाँटें ({count, number})",
  "deps/extra/data_table/data_table.Say.table_reset: Reset": "रीसेट करें",
  "deps/extra/data_table/data_table.Say.table_columns: Columns": "कॉलम",
  "deps/extra/data_table/data_table.Say.table_sort: Sort by": "क्रम",
  "deps/extra/data_table/data_table.Say.table_ascending: {column}, ascending": "{column}, बढ़ते क्रम में",
  "deps/extra/data_table/data_table.Say.table_descending: {column}, descending": "{column}, घटते क्रम में",
  "deps/extra/data_table/data_table.Say.table_no_matches: No results": "कुछ नहीं मिला",
  "deps/extra/data_table/data_table.Say.table_no_matches_hint: Try other words, or fewer filters.": "दूसरे शब्दों से खोजें, या फ़िल्टर कम करें।",
  "deps/extra/data_table/data_table.Say.table_clear_filters: Clear filters": "फ़िल्टर हटाएँ",
  "deps/extra/data_table/data_table.Say.table_showing: {first, number}–{last, number} of {total, number}": "{total, number} में से {first, number}–{last, number}",
  "deps/extra/data_table/data_table.Say.table_page_size: Rows per page": "प्रति पन्ना पंक्तियाँ",
  "deps/extra/data_table/pagination.Say.pagination_pages: Pages": "पन्ने",
  "deps/extra/data_table/pagination.Say.pagination_page: Page {page, number}": "पन्ना {page, number}",
  "deps/extra/data_table/pagination.Say.pagination_previous: Previous page": "पिछला पन्ना",
  "deps/extra/data_table/pagination.Say.pagination_next: Next page": "अगला पन्ना",
  "deps/extra/zoomable/buttons.Say.zoom_in: Zoom in": "बड़ा करें",
  "deps/extra/zoomable/buttons.Say.zoom_out: Zoom out": "छोटा करें",
  "deps/extra/zoomable/buttons.Say.zoom_fit: Show all": "पूरा दिखाएँ",
  "site/src/say.Say.brand: The Next Village": "अगला गाँव",
  "site/src/say.Say.title: Questions for the Next Village": "अगले गाँव के लिए सवाल",
  "site/src/say.Say.home: The tour": "यात्रा",
  "site/src/say.Say.questions: Questions": "सवाल",
  "site/src/say.Say.villages: Villages": "गाँव",
  "site/src/say.Say.answers: Answers": "जवाब",
  "site/src/say.Say.crew: Bus crew": "बस टीम",
  "site/src/say.Say.tagline: A museum bus in Rajasthan": "राजस्थान में एक संग्रहालय बस",
  "site/src/say.Say.intro: At each stop, a village answers three questions from the road behind.": "हर पड़ाव पर एक गाँव पिछले गाँवों के तीन सवालों के जवाब देता है।",
  "site/src/say.Say.intro_end: Then it leaves its own for the road ahead.": "फिर वह आगे के गाँवों के लिए अपने सवाल छोड़ता है।",
  "site/src/say.Say.find_village: Find your village": "अपना गाँव खोजें",
  "site/src/say.Say.read_questions: Read the questions": "सवाल पढ़ें",
  "site/src/say.Say.tour_map: A sketch of the bus's route": "बस के रास्ते का रेखाचित्र",
  "site/src/say.Say.farthest: Traveled the farthest": "सबसे लंबा सफ़र",
  "site/src/say.Say.unanswered: Just set out": "अभी-अभी निकले सवाल",
  "site/src/say.Say.not_started: The first questions will appear here once the curator has approved them.": "क्यूरेटर की मंज़ूरी के बाद पहले सवाल यहाँ दिखेंगे।",
  "site/src/say.Say.search: Search questions and answers": "सवाल और जवाब खोजें",
  "site/src/say.Say.no_questions: No questions were found.": "कोई सवाल नहीं मिला।",
  "site/src/say.Say.village: Village": "गाँव",
  "site/src/say.Say.district: District": "ज़िला",
  "site/src/say.Say.no_villages: No villages are on the board yet.": "बोर्ड पर अभी कोई गाँव नहीं है।",
  "site/src/say.Say.search_villages: Search villages and districts": "गाँव और ज़िले खोजें",
  "site/src/say.Say.no_such_village: No villages were found.": "कोई गाँव नहीं मिला।",
  "site/src/say.Say.km_heading: Questions traveled": "सवालों का सफ़र",
  "site/src/say.Say.km: {count, number} km": "{count, number} किमी",
  "site/src/say.Say.leg: +{count, number} km": "+{count, number} किमी",
  "site/src/say.Say.asks: {name} asks": "{name} का सवाल",
  "site/src/say.Say.question_from: A question from {name}": "{name} से एक सवाल",
  "site/src/say.Say.riding: Riding the bus, and waiting for its first answer.": "बस में सवार है, पहले जवाब के इंतज़ार में।",
  "site/src/say.Say.next_in_line: Number {place, number} in line. It could be asked at the next stop.": "कतार में नंबर {place, number}। यह अगले पड़ाव पर पूछा जा सकता है।",
  "site/src/say.Say.in_line: Number {place, number} in line, about {stops, number} stops away.": "कतार में नंबर {place, number}, लगभग {stops, number} पड़ाव दूर।",
  "site/src/say.Say.given_to_another: Given to a question that asks the same thing": "यह जवाब ऐसे ही एक दूसरे सवाल पर दिया गया था",
  "site/src/say.Say.joined: Questions that ask the same thing": "यही बात पूछने वाले दूसरे सवाल",
  "site/src/say.Say.joined_hint: Their pages may have earlier answers too.": "उनके पन्नों पर पहले के जवाब भी मिल सकते हैं।",
  "site/src/say.Say.follow: Follow its journey": "इसका सफ़र देखें",
  "site/src/say.Say.answered_by: {count, plural, one {# village has} other {# villages have}} answered": "{count, plural, one {# गाँव} other {# गाँवों}} ने जवाब दिया",
  "site/src/say.Say.in_district: {name} district": "{name} ज़िला",
  "site/src/say.Say.visited: The bus came on {days}": "बस {days} को आई थी",
  "site/src/say.Say.asked_count: Questions sent": "भेजे गए सवाल",
  "site/src/say.Say.received: Answers received": "मिले जवाब",
  "site/src/say.Say.reached: Villages reached": "जवाब देने वाले गाँव",
  "site/src/say.Say.sent_from: Where {name}'s questions went": "{name} के सवाल कहाँ-कहाँ गए",
  "site/src/say.Say.told: What {name} told other villages": "{name} ने दूसरे गाँवों को क्या बताया",
  "site/src/say.Say.none_sent: This village has no questions on the board yet.": "इस गाँव का कोई सवाल अभी बोर्ड पर नहीं है।",
  "site/src/say.Say.journey_map: A sketch of the journey": "सफ़र का रेखाचित्र",
  "site/src/say.Say.measured: Distances are straight lines, from home through each village that answered.": "दूरी सीधी रेखा में है: अपने गाँव से, जवाब देने वाले हर गाँव से होते हुए।",
  "site/src/say.Say.copy_link: Copy link": "लिंक कॉपी करें",
  "site/src/say.Say.copied: The link is copied.": "लिंक कॉपी हो गया।",
  "site/src/say.Say.not_copied: The link couldn't be copied. Use the address bar.": "लिंक कॉपी नहीं हो सका। इसे ऊपर के पते से कॉपी करें।",
  "site/src/say.Say.print: Print for the classroom": "कक्षा के लिए छापें",
  "document: Questions for the Next Village": "अगले गाँव के लिए सवाल",
  "text: There's nothing at this address.": "इस पते पर कुछ नहीं है।",
  "text: The server can't be reached. Please try again.": "सर्वर से संपर्क नहीं हो पा रहा है। कृपया फिर कोशिश करें।",
  "text: Nothing from that village is on the board yet. Please look again in a few days.": "उस गाँव की कोई बात अभी बोर्ड पर नहीं है। कृपया कुछ दिन बाद फिर देखें।",
  "text: That question isn't on the board.": "वह सवाल बोर्ड पर नहीं है।",
  "site/src/say.Say.to_board: Go to the public board": "बोर्ड पर जाएँ"
}
