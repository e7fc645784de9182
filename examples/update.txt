# An economy update with three rounding leaks in it.
items 골드 화살 철광석 철괴 단검 약초 물약

discount 길드할인 10%, round total floor
fee 거래수수료 5%, round fee floor
bonus 분해이벤트 10%, round bonus ceil

shop 화살_구매, batch 1..999
  pay 3 골드, 길드할인
  get 1 화살

shop 화살_판매, batch 1..999
  pay 1 화살
  get 2.5 골드, round floor

shop 철광석_구매
  pay 40 골드, 길드할인
  get 1 철광석

recipe 철괴_제련, batch 1..100
  pay 3 철광석
  pay 50 골드 flat
  get 1 철괴

shop 철괴_판매
  pay 1 철괴
  get 90 골드, 거래수수료

recipe 단검_제작, batch 1..100
  pay 4 철괴
  pay 30 골드
  get 1 단검

salvage 단검_분해, batch 1..100
  pay 1 단검
  get 3.5 철괴, round half-up, 분해이벤트

recipe 물약_조제, batch 1..100
  pay 4/3 약초, round half-up
  get 1 물약

salvage 물약_분해, batch 1..100
  pay 1 물약
  get 1.2 약초, round floor
