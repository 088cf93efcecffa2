{"rota":{"staff":[["madder",{"name":"Mabel","hours":6,"is_away":true}],["indigo",{"name":"Idris","hours":7,"is_away":false}],["ochre",{"name":"Wren","hours":6,"is_away":false}],["moss",{"name":"Tobias","hours":6,"is_away":false}],["plum",{"name":"Noor","hours":3,"is_away":false}]],"cares":[{"owner":"madder","is_pinned":false,"borrower":"moss"},{"owner":"madder","is_pinned":false,"borrower":"moss"},{"owner":"madder","is_pinned":false,"borrower":"moss"},{"owner":"madder","is_pinned":true,"borrower":"moss"},{"owner":"madder","is_pinned":false,"borrower":"moss"},{"owner":"madder","is_pinned":false,"borrower":"moss"},{"owner":"madder","is_pinned":false,"borrower":"ochre"},{"owner":"moss","is_pinned":false},{"owner":"moss","is_pinned":false},{"owner":"moss","is_pinned":false},{"owner":"moss","is_pinned":false},{"owner":"moss","is_pinned":false},{"owner":"moss","is_pinned":false},{"owner":"moss","is_pinned":false},{"owner":"moss","is_pinned":false},{"owner":"moss","is_pinned":false},{"owner":"moss","is_pinned":false},{"owner":"moss","is_pinned":false},{"owner":"plum","is_pinned":false},{"owner":"plum","is_pinned":false},{"owner":"plum","is_pinned":false},{"owner":"plum","is_pinned":true},{"owner":"plum","is_pinned":false},{"owner":"plum","is_pinned":false},{"owner":"ochre","is_pinned":false},{"owner":"indigo","is_pinned":true},{"owner":"indigo","is_pinned":false},{"owner":"indigo","is_pinned":false},{"owner":"indigo","is_pinned":false},{"owner":"indigo","is_pinned":false},{"owner":"indigo","is_pinned":false},{"owner":"indigo","is_pinned":false},{"owner":"indigo","is_pinned":false},{"owner":"indigo","is_pinned":false},{"owner":"ochre","is_pinned":false},{"owner":"ochre","is_pinned":false},{"owner":"ochre","is_pinned":false},{"owner":"ochre","is_pinned":false},{"owner":"ochre","is_pinned":false},{"owner":"ochre","is_pinned":false},{"owner":"ochre","is_pinned":false},{"owner":"ochre","is_pinned":false},{"owner":"ochre","is_pinned":false},{"owner":"madder","is_pinned":false,"borrower":"ochre"},{"owner":"ochre","is_pinned":false},{"owner":"madder","is_pinned":false,"borrower":"ochre"},{"owner":"madder","is_pinned":false,"borrower":"indigo"},{"owner":"madder","is_pinned":false,"borrower":"indigo"},{"owner":"madder","is_pinned":false,"borrower":"indigo"},{"owner":"madder","is_pinned":false,"borrower":"moss"}]},"shut":["fountain"]}
