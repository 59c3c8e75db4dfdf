# Drafts outside ASCII, with changes in the middle of a line.
fps: 12
contact: Женя
layout: йцукенгшщзх фывапролджэ ячсмитьбю
words: просто
mood: calm

receive 0: ごめんね、どこにいるの？ずっと待っていたのに、どうして来なかったの？
draft: Ты жди, прости меня, я тут и всё ещё думаю
draft: Ты иди, прости меня, я тут и всё ещё думаю
send 400
draft: Café 👩🏽‍🚀 “déjà vu” — tonight at eight? 🇫🇷
draft: Café ❤️ “déjà vu” — tonight at eight? 🇫🇷
send 800
draft: Λυπάμαι πολύ, ήμουν στο γραφείο όλο το βράδυ
draft: Λυπάμαι λίγο, ήμουν στο γραφείο όλο το βράδυ
draft: Sœur, cœur, vœu, dis-le, il lit, il rit
draft: Sœur, cœur, vœu, lis-le, il lit, il rit
draft: ごめん、もう行くね
draft: でも、もう行くね
end 1700
