# Latin, Cyrillic and Japanese writing, ordinary punctuation and emoji.
Lots: étagère, łóżko, tủ_áo, шифоньер, мʼяч, 箪笥, テーブル, ﾃｰﾌﾞﾙ, 時々
étagère łóżko tủ_áo шифоньер мʼяч 箪笥 テーブル ﾃｰﾌﾞﾙ 時々
Sold, the étagère, to Señor Müller‑Ærø («le père», №2, £5 – €6 – ¥7 – $8), who is 5′2″ and 37°!
Sold, the шифоньер, to Фёдор Щукин — тот, что в шляпе 🎩, и его жена 👩🏽‍🦳, и дети 👨‍👩‍👧‍👦!
"¿Qué? ¡Sí! ‹Non›, „nein“, ‘no’ … a café • § 4 † col·lecció ± 3 × 2 ÷ 1 © ™"
"「おかしいな。私も、これと同じテーブルを持っている――ような…気がする！？」（１～２個・ＯＫ）"
"😀😀😀😀😀😀😀😀😀😀 ❤️❤️ ❤ ☺ ↔️↔️↔️ ‼️ ‼ 🇯🇵🇺🇦 1️⃣2️⃣ 👍🏿 ⭐"
