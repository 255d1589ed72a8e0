{"families":[{"id":1,"name":"Abara","children":[{"id":2,"name":"Zuri"}]},{"id":3,"name":"Bennett","children":[{"id":4,"name":"Ollie"},{"id":5,"name":"Pip"}]},{"id":6,"name":"Chen","children":[{"id":7,"name":"Mia"}]},{"id":8,"name":"Díaz","children":[{"id":9,"name":"Mateo"}]},{"id":10,"name":"Eriksen","children":[{"id":11,"name":"Freya"}]},{"id":12,"name":"Farouk","children":[{"id":13,"name":"Layla"}]},{"id":14,"name":"Gupta","children":[{"id":15,"name":"Anya"},{"id":16,"name":"Rohan"}]},{"id":17,"name":"Hughes","children":[{"id":18,"name":"Theo"}]},{"id":19,"name":"Ivanov","children":[{"id":20,"name":"Nina"}]},{"id":21,"name":"Jones","children":[{"id":22,"name":"Amari"}]},{"id":23,"name":"Kim","children":[{"id":24,"name":"Juno"}]},{"id":25,"name":"López","children":[{"id":26,"name":"Sofía"},{"id":27,"name":"Nico"}]}],"sessions":[{"id":28,"day":"2026-12-07","books":["rabbit","soup","moon","tractor"],"children":[2,4,5,7,11,15,16,18,20]},{"id":29,"day":"2026-12-14","books":["panda","umbrella","train","cat"],"children":[2,7,9,11,15,16,20,26]},{"id":30,"day":"2026-12-21","books":["egg","carrot","drum","star"],"children":[4,5,7,9,11,18,20,22]},{"id":31,"day":"2026-12-28","books":["rabbit","bus","thunder","apple"],"children":[2,4,5,7,9,11,15,16,22]},{"id":32,"day":"2027-01-04","books":["snail","sun","rocket","heart"],"children":[2,7,11,15,16,18,20,26]},{"id":33,"day":"2027-01-11","books":["panda","tractor","banana","dog"],"children":[2,4,7,9,11,18,20,22]},{"id":34,"day":"2027-01-18","books":["cake","moon","rainbow"],"children":[7,9,18,26,27]},{"id":35,"day":"2027-01-25","books":["egg","soup","bath","cat"],"children":[2,4,5,7,15,16,20,22]},{"id":36,"day":"2027-02-01","books":["rabbit","train","ghost","bus"],"children":[2,4,5,7,9,13,15,18,22]},{"id":37,"day":"2027-02-08","books":["cat","squirrel","star","snow"],"children":[2,7,9,13,20,22,26,27]},{"id":38,"day":"2027-02-15","books":["dog","drum","truck","panda"],"children":[2,4,5,7,9,13,15,16,22]},{"id":39,"day":"2027-02-22","books":["cat","dog","bus","apple"],"children":[2,4,7,13,15,16,18,26,27]},{"id":1067940528877,"day":"2027-03-01","books":["rabbit"],"children":[2,4,5,7,9,11,15,16,18,24]}],"deleted_session_ids":[],"loans":[{"book":"fish","from":"2027-02-24","due":"2027-03-10"},{"book":"moon","from":"2027-02-26","due":"2027-03-12"},{"book":"plane","from":"2027-02-15","due":"2027-03-01"},{"book":"cookie","from":"2027-02-19","due":"2027-03-05"},{"book":"rabbit","from":"2027-03-06","due":"2027-03-13"},{"book":"turtle","from":"2027-03-01","due":"2027-03-15"}],"plan":{"expected":[2,4,5,7,9,11,15,16,18,24],"wishes":{"theme":"animals","room":"story_room","length":"any_length","least_pictures":"small","joining_in":"any_amount"},"rest_weeks":4,"picks":{"books":["bird"]}},"last_id":1067940528877}
