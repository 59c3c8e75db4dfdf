# Hebrew and Arabic, with marks at their ends, words of English, and a line that begins with one.
fps: 12
contact: דנה (עבודה)!
layout: קראטוןםפ שדגכעיחלךף זסבהנמצתץ
words: מצטבר
mood: calm

receive 0: איפה היית?
receive 1: أين كنت؟ انتظرتك طوال الليل.
receive 2: שלחתי לך אתמול בערב עוד הודעת WhatsApp ולא ענית!
receive 3: She wrote שלום, and left.
draft: אני מצטער, באמת.
draft: הוא מצטער, באמת.
send 300
draft: ראיתי את ההודעה שלך רק בבוקר על WhatsApp בשעה 10, סליחה!
send 600
draft: آسف جدا.
draft: Sorry, סליחה, sorry.
end 900
