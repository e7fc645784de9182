Leak 1: 화살_구매 -> 화살_판매
  Step       Batch  Times  Pays each  Gets each  골드  화살
  (start)                                           4     0
  화살_구매      1      2  2 골드     1 화살        0     2
  화살_판매      2      1  2 화살     5 골드        5     0
  Result: +1 골드
  Replay: leaks replay update.txt 화살_구매:1x2 화살_판매:2
  Cause: rounding. With exact amounts, these actions couldn't gain.
  Batch size matters:
    화살_구매: 10 units come to -20 골드 in batches of 1, but -27 in batches of 10
    화살_판매: 2 units come to +5 골드 in batches of 2, but +4 in batches of 1
  Single rounding changes that close it (5 of 10 tried):
    line 4, the total after 길드할인: floor per batch -> ceil per batch
    line 4, the total after 길드할인: floor per batch -> half-up per batch
    line 4, the total after 길드할인: floor per batch -> half-down per batch
    line 4, the total after 길드할인: floor per batch -> half-even per batch
    line 14, 골드 in 화살_판매: floor per batch -> floor per unit

Leak 2: 물약_조제 -> 물약_분해
  Step       Batch  Times  Pays each  Gets each  약초  물약
  (start)                                           5     0
  물약_조제      1      5  1 약초     1 물약        0     5
  물약_분해      5      1  5 물약     6 약초        6     0
  Result: +1 약초
  Replay: leaks replay update.txt 물약_조제:1x5 물약_분해:5
  Cause: rounding. With exact amounts, these actions couldn't gain.
  Batch size matters:
    물약_조제: 2 units come to -2 약초 in batches of 1, but -3 in batches of 2
    물약_분해: 5 units come to +6 약초 in batches of 5, but +5 in batches of 1
  Single rounding changes that close it (2 of 10 tried):
    line 39, 약초 in 물약_조제: half-up per batch -> ceil per batch
    line 44, 약초 in 물약_분해: floor per batch -> floor per unit

Leak 3: 철괴_판매 -> 단검_제작 -> 단검_분해
  Step       Batch  Times  Pays each         Gets each  골드  철괴  단검
  (start)                                                  0     5     0
  철괴_판매      1      1  1 철괴            86 골드      86     4     0
  단검_제작      1      1  4 철괴 + 30 골드  1 단검       56     0     1
  단검_분해      1      1  1 단검            5 철괴       56     5     0
  Result: +56 골드
  Replay: leaks replay update.txt 철괴_판매:1 단검_제작:1 단검_분해:1
  Cause: rounding. With exact amounts, these actions couldn't gain.
  Batch size matters:
    철괴_판매: 2 units come to +172 골드 in batches of 1, but +171 in batches of 2
    단검_분해: 20 units come to +100 철괴 in batches of 1, but +77 in batches of 20
  Single rounding changes that close it (6 of 15 tried):
    line 6, the bonus 분해이벤트: ceil per batch -> floor per batch
    line 6, the bonus 분해이벤트: ceil per batch -> half-up per batch
    line 6, the bonus 분해이벤트: ceil per batch -> half-down per batch
    line 6, the bonus 분해이벤트: ceil per batch -> half-even per batch
    line 36, 철괴 in 단검_분해: half-up per batch -> floor per batch
    line 36, 철괴 in 단검_분해: half-up per batch -> half-down per batch

3 leaks found in 9 actions.
Loop lengths covered: 1 to 5 different actions, each repeated any number of times.
Batch sizes covered: 1 to 1,000, where the action allows them.
Not covered: larger batches, which are allowed in 2 actions.
