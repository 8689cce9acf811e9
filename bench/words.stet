// The words and lines that made-up descriptions are put together from.

// `gap` goes between two words, and `stop` ends a sentence.
pub data Language { words: List<Text>, gap: Text = " ", stop: Text = ". " }

fn split(words: Str) -> List<Text> { words.words().map(word => "{word}") }

pub const latin: List<Language> = [
  Language {
    words: split(
      "the a of and to in is we you it for with this that my our how why what first final new best "
        + "intro setup review build test results thoughts kitchen camera workshop garden music "
        + "episode question answer mistakes unboxing performance battery design price recipe dough "
        + "travel morning night river city history lesson example practice tips tools don't it’s "
        + "subscribe channel thanks watching everything together finally Q&A 2027 10 Mark John"
    ),
  },
  Language {
    words: split(
      "el la de que y en un una para con cómo qué introducción receta cocina viaje música prueba "
        + "capítulo preguntas conclusión gracias vídeo canal mañana le les des à été crêpes début "
        + "und der die für über Einführung Fazit Küche Frühstück não você lição"
    ),
  },
]

pub const other_scripts: List<Language> = [
  Language {
    words: split(
      "и в на как что это мы для вступление обзор итоги рецепт музыка вопросы ответы глава канал "
        + "спасибо подписывайтесь сегодня первый новый путешествие история"
    ),
  },
  Language {
    words: split(
      "の は を に と です ます オープニング エンディング はじめに まとめ 料理 紹介 質問 今日 動画 "
        + "チャンネル 登録 ありがとう ゲーム 実況 東京 旅行 レビュー"
    ),
    gap: "",
    stop: "。",
  },
  Language {
    words: split(
      "的 是 我们 今天 开场 介绍 总结 视频 频道 订阅 谢谢 问题 音乐 旅行 做法 第一 测试"
    ),
    gap: "",
    stop: "，",
  },
  Language {
    words: split("오늘 영상 인트로 소개 리뷰 구독 감사합니다 여행 요리 질문 마무리 음악 첫 그리고"),
  },
  Language {
    words: split("في من على مقدمة الحلقة شرح الفيديو القناة شكرا اليوم سؤال الخاتمة وصفة"),
  },
  Language { words: split("और का में है परिचय आज वीडियो चैनल धन्यवाद सवाल कहानी संगीत पहला भाग") },
]

pub const emoji: List<Text> = split("🔥 🎉 👉 📷 🎵 🥧 😂 ✨ ❤️ ✅ ⭐ 👍🏽 🇧🇷 ▶️")
pub const rules: List<Text> = split("- = _ * ~ ━ ─ ▬ • ★ -=")
pub const bullets: List<Text> = split("- • ► * ▶️ ⏱️ 🎵 👉 ・")
pub const separators: List<Text> = [" ", " ", " ", " ", " - ", " - ", " – ", " — ", " | ", ": "]
pub const sites: List<Text> = split("Instagram Shop Patreon Music Discord Website Gear")

pub const headings: List<Text> = [
  "Chapters:", "Timestamps", "⏱️ TIMESTAMPS ⏱️", "Tracklist:", "目次",
]

// H stands for a time of day, S for a score, V for a verse and T for a time in the video.
pub const strays: List<Text> = [
  "We're live every Friday at H PM EST!",
  "Doors open H",
  "H CET premiere",
  "New videos on Mondays, H pm",
  "Kiel beat Flensburg S on the night.",
  "Final score S",
  "Verse of the day: John V",
  "Romans V",
  "As Psalm V says, we needn't worry.",
  "Skip to T for the good part.",
  "The best bit is at T",
  "Correction: at T I meant the other one",
  "配信は H から",
]
