<?xml version="1.0" encoding="UTF-8"?>
<assessmentItem xmlns="http://www.imsglobal.org/xsd/imsqti_v2p1"
    identifier="france" title="France" adaptive="false" timeDependent="false">
  <responseDeclaration identifier="CITY" cardinality="single" baseType="string">
    <correctResponse><value>Paris</value></correctResponse>
    <mapping>
      <mapEntry mapKey="Paris" mappedValue="2"/>
      <mapEntry mapKey="paris" mappedValue="1"/>
    </mapping>
  </responseDeclaration>
  <responseDeclaration identifier="YEAR" cardinality="single" baseType="integer">
    <correctResponse><value>1789</value></correctResponse>
  </responseDeclaration>
  <outcomeDeclaration identifier="SCORE" cardinality="single" baseType="float" normalMaximum="2.5"/>
  <itemBody>
    <p>The capital is <textEntryInteraction responseIdentifier="CITY"/>.</p>
    <p>The Bastille fell in <textEntryInteraction responseIdentifier="YEAR"/>.</p>
  </itemBody>
  <responseProcessing>
    <responseCondition>
      <responseIf>
        <not><isNull><variable identifier="CITY"/></isNull></not>
        <setOutcomeValue identifier="SCORE">
          <sum><variable identifier="SCORE"/><mapResponse identifier="CITY"/></sum>
        </setOutcomeValue>
      </responseIf>
    </responseCondition>
    <responseCondition>
      <responseIf>
        <match><variable identifier="YEAR"/><correct identifier="YEAR"/></match>
        <setOutcomeValue identifier="SCORE">
          <sum><variable identifier="SCORE"/><baseValue baseType="float">0.5</baseValue></sum>
        </setOutcomeValue>
      </responseIf>
    </responseCondition>
  </responseProcessing>
</assessmentItem>
