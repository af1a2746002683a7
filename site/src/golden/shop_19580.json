{"heading":{"studio":"Marlow Studio","client":"Ostra Coffee Roasters","project":"A new brand and website","terms":"Valid for 30 days. Half is due at the start and half on delivery. Prices exclude tax.","currency":"usd"},"quote":{"offer":{"lines":[{"id":0,"name":"Discovery workshop","detail":"A day together on your story, audience and goals.","price":{"fixed":1200.00},"is_untaxed":false,"roles":{"basic":"included","standard":"included","full":"included"},"requires":[],"replaces":[],"excludes":[],"inherited":[]},{"id":1,"name":"Logo","detail":"A wordmark and a symbol, with two rounds of changes.","price":{"fixed":2400.00},"is_untaxed":false,"roles":{"basic":"included","standard":"absent","full":"absent"},"requires":[],"replaces":[],"excludes":[],"inherited":[]},{"id":2,"name":"Identity system","detail":"Logo, type, color and illustration, as one family.","price":{"fixed":5200.00},"is_untaxed":false,"roles":{"basic":"extra","standard":"included","full":"included"},"requires":[],"replaces":[1],"excludes":[],"inherited":[]},{"id":3,"name":"One-page site","detail":"Who you are and where to find you, in one scroll.","price":{"fixed":1800.00},"is_untaxed":false,"roles":{"basic":"included","standard":"included","full":"absent"},"requires":[],"replaces":[],"excludes":[],"inherited":[]},{"id":4,"name":"Multi-page site","detail":"Up to eight pages and a journal that you edit yourself.","price":{"fixed":4600.00},"is_untaxed":false,"roles":{"basic":"extra","standard":"extra","full":"included"},"requires":[],"replaces":[3],"excludes":[],"inherited":[]},{"id":5,"name":"Online shop","detail":"Beans and brewing gear, with payments and shipping.","price":{"fixed":3800.00},"is_untaxed":false,"roles":{"basic":"extra","standard":"extra","full":"extra"},"requires":[4,8],"replaces":[],"excludes":[],"inherited":[]},{"id":6,"name":"Subscriptions","detail":"Recurring coffee orders that customers manage.","price":{"fixed":1500.00},"is_untaxed":false,"roles":{"basic":"absent","standard":"extra","full":"extra"},"requires":[5],"replaces":[],"excludes":[],"inherited":[]},{"id":7,"name":"Stock images","detail":"Thirty licensed pictures, graded to match.","price":{"fixed":450.00},"is_untaxed":false,"roles":{"basic":"extra","standard":"extra","full":"extra"},"requires":[],"replaces":[],"excludes":[8],"inherited":[]},{"id":8,"name":"Photography","detail":"A day's shoot at the roastery, forty finished pictures.","price":{"fixed":1600.00},"is_untaxed":false,"roles":{"basic":"extra","standard":"extra","full":"included"},"requires":[],"replaces":[],"excludes":[],"inherited":[]},{"id":9,"name":"Brand guidelines","detail":"A handbook for your team and your printers.","price":{"fixed":1400.00},"is_untaxed":false,"roles":{"basic":"extra","standard":"included","full":"included"},"requires":[2],"replaces":[],"excludes":[],"inherited":[]},{"id":10,"name":"Packaging","detail":"Bags and labels for four roasts, ready to print.","price":{"fixed":2200.00},"is_untaxed":false,"roles":{"basic":"extra","standard":"extra","full":"included"},"requires":[1],"replaces":[],"excludes":[],"inherited":[]},{"id":11,"name":"Launch film","detail":"Sixty seconds from farm to cup, with short cuts for social.","price":{"fixed":2900.00},"is_untaxed":false,"roles":{"basic":"absent","standard":"extra","full":"extra"},"requires":[],"replaces":[],"excludes":[],"inherited":[]},{"id":12,"name":"Rush delivery","detail":"Finished in five weeks in place of ten.","price":{"percent":15.00},"is_untaxed":false,"roles":{"basic":"extra","standard":"extra","full":"extra"},"requires":[],"replaces":[],"excludes":[5,11],"inherited":[]},{"id":13,"name":"Project management","detail":"One contact, a shared plan and a weekly check-in.","price":{"percent":10.00},"is_untaxed":false,"roles":{"basic":"included","standard":"included","full":"included"},"requires":[],"replaces":[],"excludes":[],"inherited":[]}]},"choice":{"level":"standard","picked":[5,4,8]}},"billing":{"level_discounts":{"basic":0.00,"standard":0.00,"full":0.00},"agreed":{"label":"","reduction":{"fixed":0.00}},"schedule":{"payments":[]}},"costs":[[0,{"fixed":650.00}],[1,{"fixed":1300.00}],[2,{"fixed":2900.00}],[3,{"fixed":1050.00}],[4,{"fixed":2750.00}],[5,{"fixed":2300.00}],[6,{"fixed":820.00}],[7,{"fixed":380.00}],[8,{"fixed":1150.00}],[9,{"fixed":560.00}],[10,{"fixed":1240.00}],[11,{"fixed":1980.00}],[12,{"percent":9.00}],[13,{"percent":6.00}]],"mends":[]}
