// The poem that a first visit opens with: a sijo by Hwang Jini, from the sixteenth century. Its
// three long lines are set as six, which is usual in English.
import ./lexicon { Lexicon }
import ./notebook { Line, Notebook, Poem }
import ./rhythm { Rhythm }

pub fn first_notebook() -> Notebook {
  lines = [
    Line {
      id: 1,
      original: "청산리 / 벽계수야",
      rhythm: Rhythm("SeS|SwwS"),
      draft: "[Emerald / Jade-green / Clear blue] [water / stream] [among / deep in] the [mountains / hills],",
    },
    Line {
      id: 2,
      original: "수이 감을 / 자랑 마라",
      rhythm: Rhythm("SwSw|SwSo"),
      draft: "why so [boastfully / proudly] [rush away / hurry onward / run downhill]?",
    },
    Line {
      id: 3,
      original: "일도 / 창해하면",
      rhythm: Rhythm("SwS|wSwS"),
      draft: "Once you [reach / have entered] the [wide / open / endless] [ocean / sea],",
    },
    Line {
      id: 4,
      original: "돌아오기 / 어려우니",
      rhythm: Rhythm("SwSw|SwSw"),
      draft: "[turning homeward / to return again] [is never easy / will be difficult].",
    },
    Line {
      id: 5,
      original: "명월이 / 만공산하니",
      rhythm: Rhythm("eSw|SwSwS"),
      draft: "[The bright moon / Bright moonlight] [fills / is flooding] the [empty / silent] [mountains / hills];",
    },
    Line {
      id: 6,
      original: "쉬어 간들 / 어떠리",
      rhythm: Rhythm("SwSw|SwS"),
      draft: "why not [linger / stay] [a little / here] [and rest / with me]?",
    },
  ]
  Notebook {
    poems: [Poem { id: 1, title: "Green Stream, by Hwang Jini", lines }],
    lexicon: Lexicon(),
  }
}
