kind,name,first day,last day
holiday,New Year's Day,2022-01-01,
holiday,Epiphany,2022-01-06,
holiday,Good Friday,2022-04-15,
holiday,Easter Monday,2022-04-18,
holiday,Labour Day,2022-05-01,
holiday,Ascension Day,2022-05-26,
holiday,Whit Monday,2022-06-06,
holiday,Corpus Christi,2022-06-16,
holiday,Assumption Day,2022-08-15,
holiday,Unity Day,2022-10-03,
holiday,All Saints' Day,2022-11-01,
holiday,Christmas Day,2022-12-25,
holiday,St Stephen's Day,2022-12-26,
school break,Easter break,2022-04-11,2022-04-22
school break,Whitsun break,2022-06-07,2022-06-17
school break,Summer break,2022-08-01,2022-09-12
school break,Winter break,2022-12-23,2023-01-05
holiday,New Year's Day,2023-01-01,
holiday,Epiphany,2023-01-06,
holiday,Good Friday,2023-04-07,
holiday,Easter Monday,2023-04-10,
holiday,Labour Day,2023-05-01,
holiday,Ascension Day,2023-05-18,
holiday,Whit Monday,2023-05-29,
holiday,Corpus Christi,2023-06-08,
holiday,Assumption Day,2023-08-15,
holiday,Unity Day,2023-10-03,
holiday,All Saints' Day,2023-11-01,
holiday,Christmas Day,2023-12-25,
holiday,St Stephen's Day,2023-12-26,
school break,Easter break,2023-04-03,2023-04-14
school break,Whitsun break,2023-05-30,2023-06-09
school break,Summer break,2023-08-01,2023-09-12
school break,Winter break,2023-12-23,2024-01-05
holiday,New Year's Day,2024-01-01,
holiday,Epiphany,2024-01-06,
holiday,Good Friday,2024-03-29,
holiday,Easter Monday,2024-04-01,
holiday,Labour Day,2024-05-01,
holiday,Ascension Day,2024-05-09,
holiday,Whit Monday,2024-05-20,
holiday,Corpus Christi,2024-05-30,
holiday,Assumption Day,2024-08-15,
holiday,Unity Day,2024-10-03,
holiday,All Saints' Day,2024-11-01,
holiday,Christmas Day,2024-12-25,
holiday,St Stephen's Day,2024-12-26,
school break,Easter break,2024-03-25,2024-04-05
school break,Whitsun break,2024-05-21,2024-05-31
school break,Summer break,2024-08-01,2024-09-12
school break,Winter break,2024-12-23,2025-01-05
holiday,New Year's Day,2025-01-01,
holiday,Epiphany,2025-01-06,
holiday,Good Friday,2025-04-18,
holiday,Easter Monday,2025-04-21,
holiday,Labour Day,2025-05-01,
holiday,Ascension Day,2025-05-29,
holiday,Whit Monday,2025-06-09,
holiday,Corpus Christi,2025-06-19,
holiday,Assumption Day,2025-08-15,
holiday,Unity Day,2025-10-03,
holiday,All Saints' Day,2025-11-01,
holiday,Christmas Day,2025-12-25,
holiday,St Stephen's Day,2025-12-26,
school break,Easter break,2025-04-14,2025-04-25
school break,Whitsun break,2025-06-10,2025-06-20
school break,Summer break,2025-08-01,2025-09-12
school break,Winter break,2025-12-23,2026-01-05
holiday,New Year's Day,2026-01-01,
holiday,Epiphany,2026-01-06,
holiday,Good Friday,2026-04-03,
holiday,Easter Monday,2026-04-06,
holiday,Labour Day,2026-05-01,
holiday,Ascension Day,2026-05-14,
holiday,Whit Monday,2026-05-25,
holiday,Corpus Christi,2026-06-04,
holiday,Assumption Day,2026-08-15,
holiday,Unity Day,2026-10-03,
holiday,All Saints' Day,2026-11-01,
holiday,Christmas Day,2026-12-25,
holiday,St Stephen's Day,2026-12-26,
school break,Easter break,2026-03-30,2026-04-10
school break,Whitsun break,2026-05-26,2026-06-05
school break,Summer break,2026-08-01,2026-09-12
school break,Winter break,2026-12-23,2027-01-05
holiday,New Year's Day,2027-01-01,
holiday,Epiphany,2027-01-06,
holiday,Good Friday,2027-03-26,
holiday,Easter Monday,2027-03-29,
holiday,Labour Day,2027-05-01,
holiday,Ascension Day,2027-05-06,
holiday,Whit Monday,2027-05-17,
holiday,Corpus Christi,2027-05-27,
holiday,Assumption Day,2027-08-15,
holiday,Unity Day,2027-10-03,
holiday,All Saints' Day,2027-11-01,
holiday,Christmas Day,2027-12-25,
holiday,St Stephen's Day,2027-12-26,
school break,Easter break,2027-03-22,2027-04-02
school break,Whitsun break,2027-05-18,2027-05-28
school break,Summer break,2027-08-01,2027-09-12
school break,Winter break,2027-12-23,2028-01-05
disruption,Storm outage (made up),2022-02-17,2022-02-19
disruption,Rail strike (made up),2023-05-15,2023-05-19
disruption,Smelter shutdown (made up),2024-04-22,2024-04-26
disruption,Flood (made up),2024-06-01,2024-06-05
disruption,Meter data outage (made up),2026-03-10,2026-03-12
