{"game":{"terms":{"teams":[{"name":"","players":["","","","","","","","","","",""]},{"name":"","players":["","","","","","","","","","",""]}],"over_limit":4},"innings":[{"openers":{"striker":0,"non_striker":1},"overs":[{"entries":[{"batters":{"striker":0,"non_striker":1},"bowler":9,"play":{"kind":"hit","runs":4,"is_all_run":false}},{"batters":{"striker":0,"non_striker":1},"bowler":9,"play":{"kind":"hit","runs":0,"is_all_run":false}},{"batters":{"striker":0,"non_striker":1},"bowler":9,"play":{"kind":"hit","runs":0,"is_all_run":false}},{"batters":{"striker":0,"non_striker":1},"bowler":9,"play":{"kind":"hit","runs":0,"is_all_run":false}},{"batters":{"striker":0,"non_striker":1},"bowler":9,"play":{"kind":"hit","runs":0,"is_all_run":false,"wicket":{"how":"bowled","end":"striker"}}}],"bowler":9},{"entries":[]}],"choice":{"batters":{"striker":1,"non_striker":4},"in_spite_of":{"batters":{"striker":1,"non_striker":0},"departed":0},"sent_in":4,"overs_back":1},"later_bowlers":[]},{"openers":{"striker":0,"non_striker":1},"overs":[{"entries":[]}],"later_bowlers":[]}],"endings":[null,null]},"to_undo":[{"label":{"what":"Changed the overs","side":0},"patch":{"terms":{"teams":[{"name":"","players":["","","","","","","","","","",""]},{"name":"","players":["","","","","","","","","","",""]}]},"endings":[null,null]}},{"label":{"what":"Recorded 4 in over 1","side":0},"patch":{"first":{"openers":{"striker":0,"non_striker":1},"later_bowlers":[],"start":0,"end":1,"overs":[{"entries":[]}]},"endings":[null,null]}},{"label":{"what":"Recorded • in over 1","side":0},"patch":{"first":{"openers":{"striker":0,"non_striker":1},"later_bowlers":[],"start":0,"end":1,"overs":[{"entries":[{"batters":{"striker":0,"non_striker":1},"bowler":9,"play":{"kind":"hit","runs":4,"is_all_run":false}}],"bowler":9}]},"endings":[null,null]}},{"label":{"what":"Recorded • in over 1","side":0},"patch":{"first":{"openers":{"striker":0,"non_striker":1},"later_bowlers":[],"start":0,"end":1,"overs":[{"entries":[{"batters":{"striker":0,"non_striker":1},"bowler":9,"play":{"kind":"hit","runs":4,"is_all_run":false}},{"batters":{"striker":0,"non_striker":1},"bowler":9,"play":{"kind":"hit","runs":0,"is_all_run":false}}],"bowler":9}]},"endings":[null,null]}},{"label":{"what":"Recorded • in over 1","side":0},"patch":{"first":{"openers":{"striker":0,"non_striker":1},"later_bowlers":[],"start":0,"end":1,"overs":[{"entries":[{"batters":{"striker":0,"non_striker":1},"bowler":9,"play":{"kind":"hit","runs":4,"is_all_run":false}},{"batters":{"striker":0,"non_striker":1},"bowler":9,"play":{"kind":"hit","runs":0,"is_all_run":false}},{"batters":{"striker":0,"non_striker":1},"bowler":9,"play":{"kind":"hit","runs":0,"is_all_run":false}}],"bowler":9}]},"endings":[null,null]}},{"label":{"what":"Recorded W in over 1","side":0},"patch":{"first":{"openers":{"striker":0,"non_striker":1},"later_bowlers":[],"start":0,"end":1,"overs":[{"entries":[{"batters":{"striker":0,"non_striker":1},"bowler":9,"play":{"kind":"hit","runs":4,"is_all_run":false}},{"batters":{"striker":0,"non_striker":1},"bowler":9,"play":{"kind":"hit","runs":0,"is_all_run":false}},{"batters":{"striker":0,"non_striker":1},"bowler":9,"play":{"kind":"hit","runs":0,"is_all_run":false}},{"batters":{"striker":0,"non_striker":1},"bowler":9,"play":{"kind":"hit","runs":0,"is_all_run":false}}],"bowler":9}]},"endings":[null,null]}},{"label":{"what":"Put in Player 5","side":0},"patch":{"first":{"openers":{"striker":0,"non_striker":1},"later_bowlers":[],"start":1,"end":1,"overs":[]},"endings":[null,null]}},{"label":{"what":"Recorded • in over 1","side":0},"patch":{"first":{"openers":{"striker":0,"non_striker":1},"choice":{"batters":{"striker":4,"non_striker":1},"in_spite_of":{"batters":{"striker":0,"non_striker":1},"departed":0},"sent_in":4,"overs_back":0},"later_bowlers":[],"start":0,"end":2,"overs":[{"entries":[{"batters":{"striker":0,"non_striker":1},"bowler":9,"play":{"kind":"hit","runs":4,"is_all_run":false}},{"batters":{"striker":0,"non_striker":1},"bowler":9,"play":{"kind":"hit","runs":0,"is_all_run":false}},{"batters":{"striker":0,"non_striker":1},"bowler":9,"play":{"kind":"hit","runs":0,"is_all_run":false}},{"batters":{"striker":0,"non_striker":1},"bowler":9,"play":{"kind":"hit","runs":0,"is_all_run":false}},{"batters":{"striker":0,"non_striker":1},"bowler":9,"play":{"kind":"hit","runs":0,"is_all_run":false,"wicket":{"how":"bowled","end":"striker"}}}],"bowler":9}]},"endings":[null,null]}},{"label":{"what":"Removed • from over 1","side":0,"place":{"over":0,"index":5}},"patch":{"first":{"openers":{"striker":0,"non_striker":1},"later_bowlers":[],"start":0,"end":1,"overs":[{"entries":[{"batters":{"striker":0,"non_striker":1},"bowler":9,"play":{"kind":"hit","runs":4,"is_all_run":false}},{"batters":{"striker":0,"non_striker":1},"bowler":9,"play":{"kind":"hit","runs":0,"is_all_run":false}},{"batters":{"striker":0,"non_striker":1},"bowler":9,"play":{"kind":"hit","runs":0,"is_all_run":false}},{"batters":{"striker":0,"non_striker":1},"bowler":9,"play":{"kind":"hit","runs":0,"is_all_run":false}},{"batters":{"striker":0,"non_striker":1},"bowler":9,"play":{"kind":"hit","runs":0,"is_all_run":false,"wicket":{"how":"bowled","end":"striker"}}},{"batters":{"striker":4,"non_striker":1},"bowler":9,"play":{"kind":"hit","runs":0,"is_all_run":false},"in_spite_of":{"batters":{"striker":0,"non_striker":1},"departed":0},"sent_in":4}],"bowler":9}]},"endings":[null,null]}}],"to_redo":[],"has_sent_in":true}
