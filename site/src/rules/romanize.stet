// Spells Hangul in Latin letters, a block at a time, by the Revised Romanization. It leaves out the
// changes of sound between blocks, so it's a reading aid and not a citation form.
import unicode

const initials = "g,kk,n,d,tt,r,m,b,pp,s,ss,,j,jj,ch,k,t,p,h"
const vowels = "a,ae,ya,yae,eo,e,yeo,ye,o,wa,wae,oe,yo,u,wo,we,wi,yu,eu,ui,i"
const finals = ",k,k,k,n,n,n,t,l,k,m,l,l,l,p,l,m,p,p,t,t,ng,t,t,k,t,p,t"

pub fn romanize(text: Str) -> Text {
  var spelled = "", is_in_word = false
  for letter in unicode.nfc(text).chars {
    is_block = letter is '가'..='힣'
    if is_block and is_in_word { spelled.add("·") }
    spelled.add(if is_block { spell_block(letter) } else { "{letter}" })
    is_in_word = is_block
  }

  spelled
}

// Unicode has the blocks in order of their initial, then their 21 vowels, then their 28 finals.
fn spell_block(block: Char) -> Text {
  number = Int(block) - 0xac00
  nth(initials, number / (21 * 28)) + nth(vowels, number / 28 % 21) + nth(finals, number % 28)
}

fn nth(spellings: Str, at: Int) -> Text { spellings.split_text(",")[at] }

expect romanize("명월이 / 만공산하니") == "myeong·wol·i / man·gong·san·ha·ni"
expect romanize("가 힣, 꽃!") == "ga hit, kkot!"
